// A field for choosing several people by name.
import browser
import text_search
import unicode
import widgets/combobox { MultiSelect, Option }
import ../../src/board { Person }

// `chosen` has ids. Each keeps its chip even if they leave `people`, as when they're disabled, so
// that the form never stands for other people than it shows.
pub view PeoplePicker(label: Str, people: [Person], chosen: [Text], on.change: List<Text>) {
  var typed = ""
  var field: HTMLInputElement? = none
  var last_picked: List<Option> = []
  live matches = people
    .filter(person => text_search.contains(person.name, @typed))
    .first_items(100)
    .map(as_option)
  live known = people.map(as_option) + @last_picked
  live picked = chosen.map(id => {
    @known.first_where(option => option.value == id) else Option { value: id, label: "Someone" }
  })

  // Text that's left in the field looks like one more person, so it stops whichever form this is
  // in.
  task object_to_unpicked {
    restart on @typed

    if @field is some(field) { field.set_custom_validity(objection_to(@typed) else "") }
  }

  <MultiSelect
    aria-label={label}
    placeholder="Type a name"
    chosen={@picked}
    options={@matches}
    on.mount={@field = element.as<HTMLInputElement>()}
    on.search={@typed = value}
    on.change={
      @last_picked = value
      on.change(value.map(option => copy option.value))
    }
  >
    view row(option) { <Choice option={option} people={people}/> }
    view chip(option) { <Choice option={option} people={people}/> }
  </MultiSelect>
}

fn objection_to(typed: Str) -> Text? {
  name = unicode.trim(typed)
  if name.is_empty() { return none }
  "“{name}” hasn't been picked. Pick them from the list, or clear what you typed."
}

fn as_option(person: Person) -> Option { Option { value: person.id, label: person.name } }

view Choice(option: Option, people: [Person]) {
  <span>{option.label}</span>
  if people.any(person => person.id == option.value and person.is_on_board) {
    " " <span class="board-tag">"Board"</span>
  }
}
