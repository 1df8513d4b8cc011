// The words for each detail. A phrase says no more than its detail does, so it's equally true of
// everyone whom the detail fits.
import ../rules/details { Detail, Topic }

pub table phrase(detail: Detail) -> Str {
  :street(:church_walk) => "in Church Walk"
  :street(:mill_lane)   => "in Mill Lane"
  :street(:goose_green) => "on Goose Green"
  :street(:pudding_row) => "in Pudding Row"
  :bank(:north)         => "north of the river"
  :bank(:south)         => "south of the river"
  :trade(:baker)        => "a baker"
  :trade(:grocer)       => "a grocer"
  :trade(:joiner)       => "a joiner"
  :trade(:potter)       => "a potter"
  :trade(:teacher)      => "a teacher"
  :trade(:doctor)       => "a doctor"
  :calling(:shop)       => "a shopkeeper"
  :calling(:craft)      => "the owner of a workshop"
  :calling(:profession) => "a professional person"
  :pet(:cat)            => "a cat"
  :pet(:dog)            => "a dog"
  :pet(:parrot)         => "a parrot"
  :pet(:hens)           => "hens"
  :coat(:fur)           => "something with fur"
  :coat(:feathers)      => "something with feathers"
  :trouble(:lodger)     => "my lodger, who neither pays nor leaves"
  :trouble(:sister)     => "my sister, who came to stay and has taken command"
  :trouble(:ladder)     => "a neighbour who will not return my ladder"
  :trouble(:trombone)   => "a neighbour who is learning the trombone"
  :trouble(:admirer)    => "an admirer who will keep sending me verses"
  :trouble(:marrow)     => "a rival who has designs on my prize marrow"
  :circle(:household)   => "someone under my own roof"
  :circle(:neighbours)  => "a certain neighbour"
  :circle(:society)     => "someone I know socially"
  :temper(:proud)       => "dreadfully proud"
  :temper(:timid)       => "painfully timid"
  :temper(:forgetful)   => "hopelessly forgetful"
  :temper(:brazen)      => "perfectly brazen"
  :skin(:thin)          => "rather thin-skinned"
  :skin(:thick)         => "rather thick-skinned"
}

// Ways to begin a sentence that a phrase ends. The first is the plainest.
pub table leads(topic: Topic) -> [Str; 3] {
  :street  => ["I live", "I live quietly", "I have my home"]
  :trade   => ["I am", "I am, I hope respectably,", "By day I am"]
  :pet     => ["I keep", "For company I keep", "I am fond of animals, and keep"]
  :trouble => ["I am plagued by", "I am being driven distracted by", "My days are darkened by"]
  :temper  => ["The person who vexes me is", "I should add that my tormentor is", "The cause of all my grief is"]
}

// Joins ["a", "b", "c"] as "a, b and c". An item with a comma of its own would run into the "and",
// so there another comma closes it.
pub fn in_a_list(items: [Text]) -> Text {
  last = items.last() else return ""
  others = items[..items.size - 1]
  before_last = others.last() else return last
  comma = if before_last.has(',') { "," } else { "" }
  "{others.join(", ")}{comma} and {last}"
}

expect in_a_list([]) == ""
  and in_a_list(["a"]) == "a"
  and in_a_list(["a", "b", "c"]) == "a, b and c"

expect in_a_list(["a, x", "b"]) == "a, x, and b"
  and in_a_list(["a", "b, x", "c"]) == "a, b, x, and c"
  and in_a_list(["a, x", "b", "c, x"]) == "a, x, b and c, x"
