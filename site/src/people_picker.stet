// A field for choosing several people by name.
import text_search
import widgets/combobox { MultiSelect, Option }
import ../../src/board { Person }

// `chosen` has ids. Each keeps its chip even if they leave `people`, as when they're disabled, so
// that the form never stands for other people than it shows.
pub view PeoplePicker(label: Str, people: [Person], chosen: [Text], on.change: List<Text>) {
  var typed = ""
  var last_picked: List<Option> = []
  live matches = people
    .filter(person => text_search.contains(person.name, @typed))
    .first_items(100)
    .map(as_option)
  live known = people.map(as_option) + @last_picked
  live picked = chosen.map(id => {
    @known.first_where(option => option.value == id) else Option { value: id, label: "Someone" }
  })

  <MultiSelect
    aria-label={label}
    placeholder="Type a name"
    chosen={@picked}
    options={@matches}
    on.search={@typed = value}
    on.change={
      @last_picked = value
      on.change(value.map(option => copy option.value))
    }
  >
    view row(option) { <Choice option={option} people={people}/> }
    view chip(option) { <Choice option={option} people={people}/> }
  </MultiSelect>
}

fn as_option(person: Person) -> Option { Option { value: person.id, label: person.name } }

view Choice(option: Option, people: [Person]) {
  <span>{option.label}</span>
  if people.any(person => person.id == option.value and person.is_on_board) {
    " " <span class="board-tag">"Board"</span>
  }
}
