// The stock of things that people say in a follow-up letter. A remark's place in its list decides
// who says it, so read turns.stet before changing one.
import ../rules/advice { Manner, Outcome }
import ../rules/facts { Pet, Temper, Trouble }
import ../rules/past { Past }
import ../rules/tray { Wait }
import ./calendar { date_of }

// These are for a mistaken reader who has no letter waiting.
pub fn recognitions(past: Past) -> List<Text> {
  [
    if past.has_written {
      "You will know my handwriting by now, and I knew myself at once."
    } else {
      "I do not remember writing to you, but I knew myself at once."
    },
    if past.has_written {
      "Somebody has been copying my style, and I can guess who."
    } else {
      "Somebody has written to you on my behalf, and I can guess who."
    },
    "You changed the name, but you did not fool me.",
    if past.has_written {
      "I read your column and had to sit down. There I was, to the life."
    } else {
      "I read your column and had to sit down. How did you know?"
    },
    if past.has_written {
      "I had wondered whether to trouble you again, and you have saved me the stamp."
    } else {
      "I had been meaning to write, and it seems that I did."
    },
    "It was tactful of you to pretend that the letter came from someone else.",
    "I dropped my toast when I saw my own life in the Gazette.",
    if past.has_written {
      "I see that you have kept me on file."
    } else {
      "I must have written in my sleep."
    },
    if past.has_written {
      "Here I am again, and I shall not pretend to be surprised."
    } else {
      "I shall not ask who told you."
    },
    "It is a strange thing to open the paper and meet oneself.",
    if past.has_written {
      "I might have known that you would be keeping an eye on me."
    } else {
      "I had thought that nobody had noticed."
    },
  ]
}

// These are for the real writer, so long as they weren't exposed.
pub fn thanks_for_printing(is_edited: Bool) -> List<Text> {
  [
    "Thank you for printing my letter. Nobody has guessed that it was mine. You told me:",
    "My letter was read out in the butcher’s, and I tutted with the rest. You told me:",
    "I have bought three copies to see myself in print, and said that they were for the fire. You wrote:",
    "I was asked at whist who could have sent such a letter, and I said that I could not imagine. Your advice was:",
    if is_edited {
      "You took a pencil to my prose, but as I am not suspected I forgive you. You said:"
    } else {
      "You left nothing out, which gave me a turn, but it seems that I am not suspected. You said:"
    },
    "It is a great thing to be published, even under a false name. You advised:",
    "The whole street is guessing who wrote, and I have been asked to hold the stakes. You told me:",
  ]
}

// These are for a reader who really did write that week, and whose letter was passed over.
pub const acknowledgements: List<Text> = [
  "Thank you for answering my letter so promptly.",
  "I had hardly posted my letter, and there was your answer.",
  "You have reworded my letter, but I knew that the answer was for me.",
  "With so many to choose from, it was good of you to answer my letter.",
  "I searched the Gazette for the answer to my letter, and there it was.",
]

// These are for a reader who is in the tray for being passed over. Eight can be there at once.
pub fn belated_thanks(past: Past, wait: Wait) -> List<Text> {
  (date, has_had_advice) = (date_of(wait.since), past.has_had_advice(wait))
  [
    if has_had_advice {
      "So here is a further answer to my letter of {date}."
    } else {
      "So here at last is the answer to my letter of {date}."
    },
    if has_had_advice {
      "I had not expected to hear from you again, and now you send a further answer to my letter of {date}."
    } else {
      "I had quite given up my letter of {date} for lost, and at last you answer it."
    },
    if has_had_advice {
      "Thank you for going to the trouble of a further answer to my letter of {date}."
    } else {
      "Thank you for getting round at last to an answer to my letter of {date}."
    },
    if has_had_advice {
      "I see that my letter of {date} has been preying on your mind, for here is a further answer."
    } else {
      "I have run for the Gazette every Friday, and my letter of {date} has its answer at last."
    },
    if has_had_advice {
      "I take this further answer to my letter of {date} as an apology."
    } else {
      "I blame the post, and not you, that the answer to my letter of {date} has come at last and not at first."
    },
    if has_had_advice {
      "They tell me that nobody gets a further answer, but they have not read my letter of {date}."
    } else {
      "They told me that you would never answer my letter of {date}, and at last I can look them in the eye."
    },
    if has_had_advice {
      "You have evidently had second thoughts about my letter of {date}, to give it a further answer."
    } else {
      "You have evidently given my letter of {date} much thought, to answer it at last."
    },
    if has_had_advice {
      "A further answer to my letter of {date}, and all for the one stamp."
    } else {
      "An answer to my letter of {date} at last, and I had only just stopped sulking."
    },
  ]
}

// One of them may have been passed over again that very week.
pub const second_letter = "It will do for the one that I have just posted, too."

pub table culprit(trouble: Trouble) -> Str {
  :lodger              => "my lodger"
  :sister              => "my sister"
  :ladder or :trombone => "my neighbour"
  :admirer             => "my admirer"
  :marrow              => "my rival"
}

pub table receptions(manner: Manner, temper: Temper) -> List<Text> {
  :tea      | :proud     => [
    "which was taken for pity, and the cup was put down very slowly",
    "and was asked whether I thought that I was speaking to an invalid",
  ]
  :tea      | :timid     => [
    "and we both had a little cry and a second cup",
    "and was thanked, in a whisper, for not shouting",
  ]
  :tea      | :forgetful => [
    "once with each cup, and by the fifth it had gone in",
    "and spelt out the main points in sugar lumps, which did it",
  ]
  :tea      | :brazen    => [
    "and was told that the tea was weak and so was I",
    "and lost the argument and a whole plate of scones",
  ]
  :flattery | :proud     => [
    "and was told that it was high time somebody noticed",
    "and was graciously asked to go on",
  ]
  :flattery | :timid     => [
    "and the poor creature bolted in terror",
    "and was begged, from behind a curtain, to stop",
  ]
  :flattery | :forgetful => [
    "but by the end neither of us could recall the question",
    "and was asked whom we were talking about",
  ]
  :flattery | :brazen    => [
    "and every word was accepted as simple fact",
    "and was congratulated on my judgement",
  ]
  :writing  | :proud     => [
    "so that it need never be mentioned aloud, which was appreciated",
    "on the good paper, and had a most handsome reply",
  ]
  :writing  | :timid     => [
    "but the envelope was taken for a summons and caused a panic",
    "but it was too frightening to open, and the worst was assumed",
  ]
  :writing  | :forgetful => [
    "and the note is pinned up, and is taken to heart afresh each day",
    "in triplicate, and the third copy got through",
  ]
  :writing  | :brazen    => [
    "and my note was read aloud in the Red Lion, with voices",
    "and it came back with marks out of ten",
  ]
  :vicar    | :proud     => [
    "and shall never be forgiven for having a witness",
    "and was told that nothing less than a bishop would have done",
  ]
  :vicar    | :timid     => [
    "who was a great comfort and did all the talking",
    "who held everybody’s hand until it was over",
  ]
  :vicar    | :forgetful => [
    "but the two of them got on to something else entirely",
    "who was mistaken for the man about the drains",
  ]
  :vicar    | :brazen    => [
    "who had only to raise one eyebrow",
    "who mentioned Hell, quite pleasantly, and was heeded",
  ]
}

pub table stalemates(trouble: Trouble) -> List<Text> {
  :lodger   => [
    "We are on excellent terms, and he still neither pays nor leaves.",
    "He was charming about it, and is still on the sofa.",
  ]
  :sister   => [
    "She has been very nice about it, and remains in command.",
    "We have kissed and made up, and she has told me to go to bed.",
  ]
  :ladder   => [
    "We parted the best of friends. He still has the ladder.",
    "There is no ill will, and no ladder.",
  ]
  :trombone => [
    "There are no hard feelings, and no less trombone.",
    "He quite understood, and went back to his scales.",
  ]
  :admirer  => [
    "It was all very civil, and the verses continue by every post.",
    "No harm was done, and I have had a sonnet about it.",
  ]
  :marrow   => [
    "We shook hands, but I saw him look at the marrow.",
    "We are being very polite, and he is still at the fence.",
  ]
}

// A trouble with no heir has left town.
pub fn departure(trouble: Trouble, heir: Text?) -> Text {
  name = heir else "somebody in the next town"
  match trouble {
    :lodger => "He has left in a huff, and is now not paying rent to {name}."
    :sister => "She has gone off in a huff, and put ideas into the head of the sister of {name}."
    :ladder => "He has flung my ladder back over the hedge, and borrowed one from {name}."
    :trombone => "He has taken umbrage, and now practises under the window of {name}."
    :admirer => "I am no longer adored. The verses are now going to {name}."
    :marrow => "He has stalked off, and turned his attentions to the marrow of {name}."
  }
}

pub table disgrace(trouble: Trouble) -> Str {
  :lodger   => "He is staying on, to get over the hurt."
  :sister   => "She has had it framed, and is staying until I am sorry."
  :ladder   => "He is keeping the ladder as damages, and boys shout “Rungs!” at me in the street."
  :trombone => "He is setting it to music, and the whole street knows the words."
  :admirer  => "It has been taken as a declaration, and people wink at me in the post office."
  :marrow   => "He now knows that I am rattled, and so, I think, does the marrow."
}

pub table closings(outcome: Outcome) -> List<Text> {
  :mended    => ["Yours in gratitude", "Your devoted reader"]
  :passed_on => ["Yours, a little guiltily", "Yours, relieved but uneasy"]
  :unchanged => ["Yours, much as before", "Yours, no further forward"]
  :worsened  => ["Yours coldly", "Yours in reduced circumstances"]
  :exposed   => ["Yours, from behind the curtains", "Yours, as everybody knows"]
}

pub table postscripts(pet: Pet) -> List<Text> {
  :cat    => [
    "The cat saw the whole thing, and did nothing.",
    "The cat is sitting on your column as I write.",
    "Excuse the paw mark.",
    "The cat has no opinion.",
    "The cat has taken the other side.",
  ]
  :dog    => [
    "The dog enjoyed every minute.",
    "The dog has buried the Gazette. I do not think that it is a comment.",
    "The dog thinks that it was all his fault.",
    "Excuse the corner. The dog had it.",
    "The dog slept through it.",
  ]
  :parrot => [
    "The parrot now has your advice by heart.",
    "The parrot has been telling callers.",
    "The parrot does both our voices.",
    "I have had to cover the parrot.",
    "Your column now lines the parrot’s cage, face up.",
  ]
  :hens   => [
    "The hens have been talking of nothing else.",
    "I enclose an egg.",
    "The hens knew all along.",
    "One of the hens is now called Prudence.",
    "The excitement has put the hens off laying.",
  ]
}
