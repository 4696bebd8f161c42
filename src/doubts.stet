// The reasons for which a match is doubtful.
import ./references { Difference }
import ./vocabulary { Kind }

pub type Doubt =
  | number_differs(Text, Difference)
  | no_number
  | side_number
  | no_kind
  | side_kind
  | other_kind(Kind)
  | only_folder
  | maybe_combined
  | word_missing(Text)
  | warning_word(Text)
  | maybe_copy(Text)
  | replaced(Text)
  | unusable_later_version(Text)
  | name_mismatch

pub fn Doubt.explanation(self) -> Text {
  match self {
    :number_differs(number, how) => "the file's number is {number}: {how.explanation}"
    :no_number => "the name doesn't give this number"
    :side_number => "the name has another number too"
    :no_kind => "the name doesn't say what kind of document it is"
    :side_kind => "the file may be another kind of document"
    :other_kind(kind) => "the name says {kind}"
    :only_folder => "only its folder says what it is"
    :maybe_combined => "the name doesn't clearly say that the file holds several documents"
    :word_missing(word) => "the name doesn't say \"{word}\""
    :warning_word(word) => "the name says \"{word}\""
    :maybe_copy(original) => "it may be a copy of {original}"
    :replaced(latest) => "it's replaced by {latest}"
    :unusable_later_version(later) => "a later version is unusable: {later}"
    :name_mismatch => "the name doesn't match"
  }
}
