// When a change's replies are all lost, the page takes the next call with the same arguments on
// that screen for another try, and the server answers it without saving. That's wrong if the change
// has been undone meanwhile. An Occasion is one more argument, which is the same for another try
// and differs for a new decision. The server makes no other use of it.
//
// The page only takes a call for another try if its handler awaits it, and the screen hasn't been
// left since. So a call needs an Occasion if it's awaited, and can be undone and made anew on one
// screen. site/src/occasions.stet makes them. A request or a report needs none, since its form is a
// screen of its own.
//
// The People menu awaits none of its calls, so each press there is a new change. That's why
// `set_clerk` takes none, and why the menu passes none to `set_disabled` or `invite`. It does no
// harm if the first press was saved too: the first two set a value that's already so, and `invite`
// sends one more link. Stet's guides don't promise this, so src/lost_replies.tests checks it.
pub type Occasion = Text
