// How one of several ways to say a thing is chosen.
//
// A remark's place in its list decides who says it, and in which week. Letters and notes are worded
// afresh whenever a year is opened, so adding, removing or moving one rewords saved years too.
//
// A remark that would be untrue of some senders is therefore never left out of its list. An `if`
// puts a true one in the same place, and everyone else says what they would have said anyway.

// A turn is the week, plus the number of those ahead who have the same thing to say.
pub fn in_turn(choices: List<Text>, turn: Int) -> Text { choices[turn % choices.size] }

expect [0, 1, 2, 3].map(turn => in_turn(["a", "b", "c"], turn)) == ["a", "b", "c", "a"]
