// A form that picks people has to save just those whom it shows, whatever is typed in it, and
// whatever the clerk does to anyone's account while it's open.
import calls { Edit }
import test_tabs { BrowserTab, css, role }
import unicode
import server/scenarios { wait }
import ./board
import ./main { play }
import ./oversight
import ./people
import ./reports
import ./helpers/book { own_meetings, reports_for }
import ./helpers/screens { fill_in, pick }
import ./helpers/town { Town, next_week, town }

with scenarios

type Upset = disable_rae | withdraw_rae | rename_rae | appoint_pat | demote_pat

fn upset(here: Town, what: Upset) {
  (pat, rae) = (here.group("Pat Rae")[0], here.group("Pat Rae")[1])
  match what {
    :disable_rae => here.clerk.send(Server.people.set_disabled(rae, true))
    :withdraw_rae => here.clerk.send(Server.people.withdraw(rae))
    :rename_rae => _ = here.clerk.send(Server.people.rename(rae, Edit.of("Rae", "Rae Lee")))
    :appoint_pat => here.clerk.send(Server.people.set_clerk(pat, true))
    :demote_pat => here.clerk.send(Server.people.set_clerk(pat, false))
  }

  wait(5s)
}

test "a request books just the people who were picked, or nobody" with test_tabs {
  (is_clerk, what) = (each(false, true), Upset.all[each(0..Upset.all.size)])
  play(() => {
    here = town()
    pat = here.join("Pat")
    if is_clerk { upset(here, :appoint_pat) }
    tab = pat.open_tab("/request")
    field = if is_clerk { "Who will attend?" } else { "Who else will attend?" }
    fill_in(tab, :request, field, ["Ann", "Bob", "Rae"])
    upset(here, what)
    expect tab.count(css(".chip-remove")) == 3

    tab.click("Send the request")
    wanted = here.group(if is_clerk { "Ann Bob Rae" } else { "Ann Bob Rae Pat" })
    is_refused = what is :disable_rae | :withdraw_rae or (is_clerk and what is :demote_pat)
    booked = here.clerk.send(Server.oversight.book()).map(it => copy it.booking.attendees)
    expect booked == if is_refused { [] } else { [wanted] }
  })
}

test "the board's form shows everyone that it would save" with test_tabs {
  what = Upset.all[each(0..Upset.all.size)]
  play(() => {
    here = town()
    tab = here.clerk.open_tab("/board")
    tab.click("Change the board")
    pick(tab, "Board members", ["Rae"])
    upset(here, what)
    expect tab.is_visible("A majority would be 4 of 6.")
    expect tab.count(css(".chip-remove")) == 6
  })
}

// ## Names that are typed, but not picked

const guests = "Who else will attend?"

fn says_not_picked(tab: BrowserTab, typed: Str) -> Bool {
  tab.has_text(css("main form"), "“{typed}” hasn't been picked.")
}

test "a request waits until a typed name is picked or cleared" with test_tabs {
  is_picked = each(true, false)
  play(() => {
    here = town()
    here.book("Bob Cy", hours: next_week)
    pat = here.join("Pat")
    tab = pat.open_tab("/request")
    pick(tab, guests, ["Ann"])
    tab.type(guests, "Bob")
    tab.press("tab")
    fill_in(tab, :request, guests, [])
    tab.click("Send the request")
    expect own_meetings(pat).is_empty()
    expect here.clerk.send(Server.oversight.refusals(here.buses)).is_empty()
    expect says_not_picked(tab, "Bob") and tab.is_visible("Remove: Ann")
    expect ["Topic", guests, "When", "Where"].map(field => tab.value(field))
      == [here.buses, "Bob", "2027-03-02T16:30", "Library"]

    if is_picked { pick(tab, guests, ["Bob"]) } else { tab.type(guests, "") }
    tab.click("Send the request")
    booked = own_meetings(pat).map(it => copy it.booking.attendees)
    expect booked == if is_picked { [] } else { [here.group("Ann Pat")] }
    expect tab.is_visible("This meeting can't be held in private.") == is_picked
  })
}

test "Enter books nothing while the field names someone who has no account" with test_tabs {
  play(() => {
    pat = town().join("Pat")
    tab = pat.open_tab("/request")
    fill_in(tab, :request, guests, ["Ann"])
    tab.type(guests, "Robert")
    tab.press("enter")
    expect own_meetings(pat).is_empty() and says_not_picked(tab, "Robert")
  })
}

test "a report isn't saved without someone whose name is typed" with test_tabs {
  play(() => {
    here = town()
    tab = here.join("Pat").open_tab("/report")
    fill_in(tab, :report, "Who else was there?", ["Ann", "Bob"])
    tab.type("Who else was there?", "Cy")
    tab.press("tab")
    tab.click("Send the report")
    expect reports_for(here.clerk).is_empty() and says_not_picked(tab, "Cy")
  })
}

test "nor is the board" with test_tabs {
  play(() => {
    here = town()
    tab = here.clerk.open_tab("/board")
    tab.click("Change the board")
    tab.click("Remove: Ed")
    tab.type("Board members", "Rae")
    tab.press("tab")
    tab.click("Save the board")
    expect here.seated() == "Ann Bob Cy Di Ed" and says_not_picked(tab, "Rae")

    pick(tab, "Board members", ["Rae"])
    tab.click("Save the board")
    expect here.seated() == "Ann Bob Cy Di Rae"
  })
}

// ## Whatever is done in the field

table Form | address: Str | field: Str         | button: Str {
  request  | "/request"   | "Who will attend?" | "Send the request"
  report   | "/report"    | "Who was there?"   | "Send the report"
  board    | "/board"     | "Board members"    | "Save the board"
}

table Words | text: Str {
  a_name    | "Rae"
  a_part    | "Qu"
  padded    | " Pat "
  picked    | "Ann"
  two_names | "Pat, Quinn"
  stranger  | "Robert"
  spaces    | " \u{a0} "
  nothing   | ""
}

type Key = enter | tab | escape | backspace | down
type Gesture = type_in(Words) | paste(Words) | press(Key) | click_an_option | remove_a_chip
type Gestures = List<Gesture> where it.size <= 6

fn make(tab: BrowserTab, field: Str, gesture: Gesture) {
  match gesture {
    :type_in(words) => tab.type(field, words.text)
    :paste(words) => tab.paste(field, words.text)
    :press(key) => tab.press_in(field, key.name)
    :click_an_option => if tab.count(css("[role=option]", text: "Rae")) > 0 {
      tab.click(css("[role=option]", text: "Rae"))
    }
    :remove_a_chip => if tab.is_visible("Remove: Bob") { tab.click("Remove: Bob") }
  }
}

// Who has a chip, and whatever else is in the field. A page shows a run of spaces as one.
fn shown_in(here: Town, tab: BrowserTab, field: Str) -> (List<Text>, Text) {
  chips = here.ids.keys().filter(name => tab.count(role(:button, "Remove: {name}")) > 0)
  (chips.sorted(), unicode.trim(tab.value(field)).words().list().join(" "))
}

fn was_sent(tab: BrowserTab) -> Bool {
  tab.count(css("main form")) == 0 or tab.is_visible("This meeting can't be held in private.")
}

// A request for a majority is saved as a refusal.
fn saved_by(here: Town, form: Form) -> List<Text> {
  people = match form {
    :request => here.clerk.send(Server.oversight.book()).flat_map(it => copy it.people)
      + here.clerk.send(Server.oversight.refusals(here.buses)).flat_map(it => copy it.people)
    :report => here.clerk.send(Server.reports.list()).flat_map(it => copy it.people)
    :board => here.clerk.send(Server.board.roster()).members
  }

  people.map(it => copy it.name).sorted()
}

test "a form saves everyone that its field shows, or says why not" (
  form: Form,
  first: Words,
  gestures: Gestures,
) with test_tabs {
  set_time_limit(5m)
  play(() => {
    here = town()
    (tab, before) = (here.clerk.open_tab(form.address), saved_by(here, form))
    match form {
      :request => fill_in(tab, :request, form.field, ["Ann", "Bob"])
      :report => fill_in(tab, :report, form.field, ["Ann", "Bob"])
      :board => tab.click("Change the board")
    }

    // Enter may send the form before its button does.
    tab.type(form.field, first.text)
    var shown = shown_in(here, tab, form.field)
    for gesture in gestures {
      make(tab, form.field, gesture)
      if was_sent(tab) { break }
      shown = shown_in(here, tab, form.field)
    }

    if not was_sent(tab) { tab.press_in(form.button, "enter") }
    (chips, typed) = shown
    may_save = typed == "" and (form is :board or 2 <= chips.size <= 6)
    expect saved_by(here, form) == if may_save { chips } else { before }
    if typed != "" {
      expect says_not_picked(tab, typed) and shown_in(here, tab, form.field) == shown
    }
  })
}
