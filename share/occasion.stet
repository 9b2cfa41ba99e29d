// When a change's replies are all lost, the page takes the next call with the same arguments on
// that screen for another try, and the server answers it without saving. That's wrong if the change
// has been undone meanwhile. So a mutation that can be undone takes an Occasion, which is the same
// for another try, and differs for a new decision. The server makes no other use of it.
pub type Occasion = Text
