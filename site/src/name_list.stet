// People's names in a sentence, as in "Ann, Bob, and Cy".
import locale
import ../../src/board { Person }

pub fn names(people: [Person]) -> Text { locale.list(people.map(person => copy person.name)) }
