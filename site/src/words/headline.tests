import ../rules/details { Edits }
import ../rules/samples { all_cut, only_baker, sample_column }

test "the headline counts the mistaken readers, or names the only one" {
  expect headline(sample_column(Edits {})) == "Everybody knows that it was Mrs Crumb"
  expect headline(sample_column(Edits { pet: :blurred, temper: :blurred }))
    == "Mr Mudge thought it was about him"
  expect headline(sample_column(Edits { pet: :cut, trouble: :blurred }))
    == "Miss Quill thought it was about her"
  expect headline(sample_column(only_baker)) == "3 other readers thought it was about them"
  expect headline(sample_column(all_cut)) == "The entire town thought it was about them"
}
