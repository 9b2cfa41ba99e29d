// Steps that scenes take on the page, and what they read there.
import test_tabs { BrowserTab, css }
import ./mailbag { watch_mail }
import ./town { Town }

pub fn join_by_form(tab: BrowserTab, name: Str) {
  tab.click("Create an account")
  tab.type("Email", "{name}@example.com")
  tab.type("Name", name)
  tab.type("Password", "a-password")
  mail = watch_mail()
  tab.click("Join")
  tab.type("Code", mail.code_for(name))
  tab.click("Join")
}

pub fn sign_in_by_form(tab: BrowserTab, name: Str, password: Str) {
  tab.type("Email", "{name}@example.com")
  tab.type("Password", password)
  tab.click("Sign in")
}

pub fn pick(tab: BrowserTab, field: Str, names: [Str]) {
  for name in names {
    tab.type(field, name)
    tab.click(css("[role=option]", showing: name))
  }
}

// A request is for the scene's second day, and a report is of the day before its first.
pub table MeetingForm | when: Str          | place: Str {
  request             | "2027-03-02T16:30" | "Library"
  report              | "2027-02-28T16:30" | "By phone"
}

// Fills in a form about the buses, and picks these people in its `field`.
pub fn fill_in(tab: BrowserTab, form: MeetingForm, field: Str, names: [Str]) {
  tab.type("Topic", "Bus routes")
  pick(tab, field, names)
  tab.type("When", form.when)
  tab.type("Where", form.place)
}

// ## The clerk's confirmations

pub const look_again = "Something has changed, so nothing was saved. Look again."

// The tab has to be on the board's screen.
pub fn put_pat_in_eds_place(tab: BrowserTab) {
  tab.click("Change the board")
  tab.click("Remove: Ed")
  pick(tab, "Board members", ["Pat"])
  tab.click("Save the board")
}

// The clerk presses Enter on the report that has waited longest.
pub fn begin_entering(here: Town) -> BrowserTab {
  tab = here.clerk.open_tab("/reports")
  tab.click(css("#waiting > li:first-child button", text: "Enter"))
  tab
}

pub fn effect_on(tab: BrowserTab) -> List<Text> {
  tab.texts(css("#effect strong, #effect > p:not(:first-child), #effect li"))
}
