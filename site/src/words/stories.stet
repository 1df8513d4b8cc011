// What happens when each piece of advice meets each trouble, in the sufferer's words.
import ../rules/advice { Counsel }
import ../rules/facts { Trouble }

// `ending` is how the trouble was mended if the counsel suits it, and how it got worse if not. It's
// left out when the manner tips things the other way.
pub data Story { deed: Text, ending: Text }

fn told(deed: Str, ending: Str) -> Story { Story { deed, ending } }

pub fn story(trouble: Trouble, counsel: Counsel) -> Story {
  match trouble {
    :lodger => lodger_story(counsel)
    :sister => sister_story(counsel)
    :ladder => ladder_story(counsel)
    :trombone => trombone_story(counsel)
    :admirer => admirer_story(counsel)
    :marrow => marrow_story(counsel)
  }
}

fn lodger_story(counsel: Counsel) -> Story {
  match counsel {
    :bill => told(
      "I presented my lodger with a bill, itemised down to the soap.",
      "He has paid in full, and has gone to live with an aunt in Hove.",
    )
    :locks => told(
      "I changed the locks while my lodger was out.",
      "He has collected his things from the lawn and left the district. I have had a bath.",
    )
    :cake => told("I baked my lodger a cake.", "He now understands that meals are included.")
    :job => told(
      "I set my lodger to mending the roof.",
      "There is now less roof, and he has moved into my bedroom.",
    )
    :seaside => told(
      "I went to the seaside and left my lodger in charge.",
      "It now emerges that in my absence he let my room.",
    )
    :mimicry => told(
      "I took to lying on the sofa and paying for nothing, like my lodger.",
      "The gas has been cut off, and he says that standards are slipping.",
    )
  }
}

fn sister_story(counsel: Counsel) -> Story {
  match counsel {
    :bill => told(
      "I presented my sister with a bill.",
      "She has presented me with hers, which goes back to a doll that I broke in the nursery.",
    )
    :locks => told(
      "I changed the locks on my sister.",
      "She had the locksmith back within the hour, and it is now I who must knock.",
    )
    :cake => told(
      "I baked my sister a cake.",
      "She has shown me where I went wrong, and is staying on until I improve.",
    )
    :job => told(
      "I put my sister in charge of the church jumble.",
      "She has gone off to reorganise the diocese, and I may sit where I like.",
    )
    :seaside => told(
      "I went to the seaside, and left my sister with nobody to manage.",
      "She had been so bored that she has gone home.",
    )
    :mimicry => told(
      "I began ordering my sister about, just as she does me.",
      "She says that I am not myself, and has sent for the rest of her luggage.",
    )
  }
}

fn ladder_story(counsel: Counsel) -> Story {
  match counsel {
    :bill => told(
      "I sent my neighbour a bill for the hire of one ladder, by the rung.",
      "The ladder was back by nightfall, and has been oiled.",
    )
    :locks => told(
      "I changed the locks, although my ladder was already on the wrong side of them.",
      "I have since shut myself out, and had to ask to borrow it. He said it was not convenient.",
    )
    :cake => told(
      "I took a cake to the neighbour who has my ladder.",
      "He has now borrowed the tin, the plate and my wheelbarrow.",
    )
    :job => told(
      "I asked the neighbour who has my ladder to clear the chapel gutters.",
      "He says that he cannot possibly spare it now, and has been back for my bucket.",
    )
    :seaside => told(
      "I went to the seaside, so that my ladder could be returned unobserved.",
      "I find that he used it to get in upstairs, and has borrowed the bed.",
    )
    :mimicry => told(
      "I borrowed the mower, the barrow and the gate of the man who has my ladder.",
      "There was an exchange of prisoners at dawn, and my ladder is home.",
    )
  }
}

fn trombone_story(counsel: Counsel) -> Story {
  match counsel {
    :bill => told(
      "I sent the trombonist next door a bill for lost sleep.",
      "He is raising the money by giving lessons.",
    )
    :locks => told(
      "I changed the locks against the trombone.",
      "It seems that the noise was not using the door. He now plays louder, to be sure of me.",
    )
    :cake => told(
      "I took the trombonist next door a cake, heavy on the treacle.",
      "The slide has stuck fast, and he has taken up stamps.",
    )
    :job => told(
      "I got the trombonist next door a post scaring crows, four miles off.",
      "The crows have gone, he is fulfilled, and I have slept.",
    )
    :seaside => told(
      "I went to the seaside to get away from the trombone.",
      "He had the rest of the band round while I was gone, and they like the acoustics.",
    )
    :mimicry => told(
      "I bought a trombone and played it back at my neighbour.",
      "He believes that we are a duet, and has doubled the rehearsals.",
    )
  }
}

fn admirer_story(counsel: Counsel) -> Story {
  match counsel {
    :bill => told(
      "I sent my admirer a bill for reading the verses, at a penny a line.",
      "The bill has been paid, with a year in advance.",
    )
    :locks => told(
      "I changed the locks against my admirer.",
      "The locked door is now a metaphor, and there are to be twelve volumes.",
    )
    :cake => told(
      "I baked my admirer a cake.",
      "The cake has been taken as an answer, and a hall has been booked.",
    )
    :job => told(
      "I suggested that my admirer might help with the parish magazine.",
      "The verses now have a circulation.",
    )
    :seaside => told(
      "I went to the seaside without telling my admirer.",
      "It seems that three days had cooled things wonderfully, and the verses have stopped.",
    )
    :mimicry => told(
      "I sent my admirer forty stanzas of my own.",
      "I am told that I am too intense, and that it is over.",
    )
  }
}

fn marrow_story(counsel: Counsel) -> Story {
  match counsel {
    :bill => told(
      "I sent my rival a bill for looking at my marrow.",
      "He has paid, and now considers himself a shareholder.",
    )
    :locks => told(
      "I changed the locks on the marrow house, with my rival looking on.",
      "He has given up and gone in for leeks, and the marrow has put on four pounds.",
    )
    :cake => told(
      "I took my rival a cake, with marrow in it.",
      "He had not known that they could be eaten, and has lost all wish to compete.",
    )
    :job => told(
      "I had my rival put on the committee of the marrow show, to keep him busy.",
      "He is to be the judge.",
    )
    :seaside => told(
      "I went to the seaside, and left the marrow at my rival’s mercy.",
      "The marrow has been got at. I cannot write more.",
    )
    :mimicry => told(
      "I crept round my rival’s marrows by night, as he does round mine.",
      "His are bigger. He has also had me bound over.",
    )
  }
}
