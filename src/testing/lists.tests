// Helpers for the tests that read a list.
import ../cover_list { parse }
import ../vocabulary { Vocabulary }

// Gives the titles of the expected documents.
pub fn titles(text: Str) -> Text {
  parse(text, Vocabulary.built_in()).expected.map(document => document.title).join("; ")
}

// Gives each remark after its line's number, with a ! if it's a CHECK.
pub fn remarks(text: Str) -> Text {
  shown = parse(text, Vocabulary.built_in()).remarks.map(remark => {
    "{remark.line}{if remark.is_serious { "!" } else { ":" }} {remark.text}"
  })

  shown.join("; ")
}

// Gives the numbers that get a CHECK for not being expected.
pub fn unused(text: Str) -> Text {
  found = parse(text, Vocabulary.built_in()).remarks.filter_map(remark => {
    remark.text.strip_suffix(" isn't taken as the number of an expected document")
  })

  found.join(", ")
}

pub fn pick<T>(choices: [T], choice: u8) -> read T { choices[Int(choice) % choices.size] }

pub type Offset = Int where 0 <= it <= 5
pub type Day = Int where 1 <= it <= 28
