// What happens when each piece of advice meets each trouble, in the sufferer's words.
import ../rules/advice { Counsel }
import ../rules/facts { Trouble }

// `endings` are the ways that the trouble can be mended if the counsel suits it, and the ways that
// it can get worse if not. They aren't used when the manner tips things the other way.
pub data Story { deed: Text, endings: List<Text> }

pub fn story(trouble: Trouble, counsel: Counsel) -> Story {
  match trouble {
    :lodger => lodger_story(counsel)
    :sister => sister_story(counsel)
    :ladder => ladder_story(counsel)
    :trombone => trombone_story(counsel)
    :admirer => admirer_story(counsel)
    :marrow => marrow_story(counsel)
  }
}

fn lodger_story(counsel: Counsel) -> Story {
  match counsel {
    :bill => Story {
      deed: "I presented my lodger with a bill, itemised down to the soap.",
      endings: [
        "He has paid in full, and has gone to live with an aunt in Hove.",
        "He had thought that it was all a present, and has settled up and gone to sea.",
        "It turns out that he is quite well off. I am paid, and he has bought a house.",
      ],
    }
    :locks => Story {
      deed: "I changed the locks while my lodger was out.",
      endings: [
        "He has collected his things from the lawn and left the district. I have had a bath.",
        "He has taken it as a sign, and has gone to seek his fortune in Canada.",
        "He has gone, and has sent the rent by post. I keep going in to look at the room.",
      ],
    }
    :cake => Story {
      deed: "I baked my lodger a cake.",
      endings: [
        "He now understands that meals are included.",
        "He has had cards printed with my address on.",
      ],
    }
    :job => Story {
      deed: "I set my lodger to mending the roof.",
      endings: [
        "There is now less roof, and he has moved into my bedroom.",
        "He has hurt his thumb, and the doctor says that he must not be moved.",
      ],
    }
    :seaside => Story {
      deed: "I went to the seaside and left my lodger in charge.",
      endings: [
        "It now emerges that in my absence he let my room.",
        "I have come home to find that I am now thought to be the lodger.",
      ],
    }
    :mimicry => Story {
      deed: "I took to lying on the sofa and paying for nothing, like my lodger.",
      endings: [
        "The gas has been cut off, and he says that standards are slipping.",
        "He finds the house so congenial now that his brother is coming too.",
      ],
    }
  }
}

fn sister_story(counsel: Counsel) -> Story {
  match counsel {
    :bill => Story {
      deed: "I presented my sister with a bill.",
      endings: [
        "She has presented me with hers, which goes back to a doll that I broke in the nursery.",
        "She has found three mistakes in it, and has taken over the accounts.",
      ],
    }
    :locks => Story {
      deed: "I changed the locks on my sister.",
      endings: [
        "She had the locksmith back within the hour, and it is now I who must knock.",
        "She was inside at the time, and has both keys.",
      ],
    }
    :cake => Story {
      deed: "I baked my sister a cake.",
      endings: [
        "She has shown me where I went wrong, and is staying on until I improve.",
        "She has declared it a cry for help, and cancelled her ticket home.",
      ],
    }
    :job => Story {
      deed: "I put my sister in charge of the church jumble.",
      endings: [
        "She has gone off to reorganise the diocese, and I may sit where I like.",
        "She has been sent for by the Bishop, and caught the 9.14.",
        "She says that she is needed elsewhere now, and that I must learn to manage.",
      ],
    }
    :seaside => Story {
      deed: "I went to the seaside, and left my sister with nobody to manage.",
      endings: [
        "She had been so bored that she has gone home.",
        "She had tried managing the furniture, but it was not the same, and she has left.",
        "She has gone off to be a blessing to our cousin in Leeds.",
      ],
    }
    :mimicry => Story {
      deed: "I began ordering my sister about, just as she does me.",
      endings: [
        "She says that I am not myself, and has sent for the rest of her luggage.",
        "She is delighted to have some opposition, and has never looked so well.",
      ],
    }
  }
}

fn ladder_story(counsel: Counsel) -> Story {
  match counsel {
    :bill => Story {
      deed: "I sent my neighbour a bill for the hire of one ladder, by the rung.",
      endings: [
        "The ladder was back by nightfall, and has been oiled.",
        "He has returned it with two more rungs than it had.",
        "He brought it back at a run, to save the next day’s hire.",
      ],
    }
    :locks => Story {
      deed: "I changed the locks, although my ladder was already on the wrong side of them.",
      endings: [
        "I have since shut myself out, and had to ask to borrow it. He said it was not convenient.",
        "He has asked if he might borrow the old locks, and I heard myself say yes.",
      ],
    }
    :cake => Story {
      deed: "I took a cake to the neighbour who has my ladder.",
      endings: [
        "He has now borrowed the tin, the plate and my wheelbarrow.",
        "He says that we are like family now, and that families do not count ladders.",
      ],
    }
    :job => Story {
      deed: "I asked the neighbour who has my ladder to clear the chapel gutters.",
      endings: [
        "He says that he cannot possibly spare it now, and has been back for my bucket.",
        "The ladder has been blessed, and is now considered to belong to the chapel.",
      ],
    }
    :seaside => Story {
      deed: "I went to the seaside, so that my ladder could be returned unobserved.",
      endings: [
        "I find that he used it to get in upstairs, and has borrowed the bed.",
        "He has lent it to his brother-in-law, and taken my hose in its place.",
      ],
    }
    :mimicry => Story {
      deed: "I borrowed the mower, the barrow and the gate of the man who has my ladder.",
      endings: [
        "There was an exchange of prisoners at dawn, and my ladder is home.",
        "He has sued for peace. I have my ladder, and have been up it twice for pleasure.",
        "I had got as far as his trousers when the ladder came back.",
      ],
    }
  }
}

fn trombone_story(counsel: Counsel) -> Story {
  match counsel {
    :bill => Story {
      deed: "I sent the trombonist next door a bill for lost sleep.",
      endings: [
        "He is raising the money by giving lessons.",
        "He feels that he has now paid for the nights, and means to use them.",
      ],
    }
    :locks => Story {
      deed: "I changed the locks against the trombone.",
      endings: [
        "It seems that the noise was not using the door. He now plays louder, to be sure of me.",
        "He thinks that I am nervous of burglars, and plays all night to keep them off.",
      ],
    }
    :cake => Story {
      deed: "I took the trombonist next door a cake, heavy on the treacle.",
      endings: [
        "The slide has stuck fast, and he has taken up stamps.",
        "He cannot play and chew, and has chosen chewing.",
        "He has discovered baking, which is silent.",
      ],
    }
    :job => Story {
      deed: "I got the trombonist next door a post scaring crows, four miles off.",
      endings: [
        "The crows have gone, he is fulfilled, and I have slept.",
        "He has done so well that he has been offered a lighthouse.",
        "He comes home too tired to blow. I had forgotten that my clock ticks.",
      ],
    }
    :seaside => Story {
      deed: "I went to the seaside to get away from the trombone.",
      endings: [
        "He had the rest of the band round while I was gone, and they like the acoustics.",
        "He has learnt a march to welcome me home, and has not stopped welcoming me.",
      ],
    }
    :mimicry => Story {
      deed: "I bought a trombone and played it back at my neighbour.",
      endings: [
        "He believes that we are a duet, and has doubled the rehearsals.",
        "He has entered us for a festival.",
      ],
    }
  }
}

fn admirer_story(counsel: Counsel) -> Story {
  match counsel {
    :bill => Story {
      deed: "I sent my admirer a bill for reading the verses, at a penny a line.",
      endings: [
        "The bill has been paid, with a year in advance.",
        "Having been charged by the line, my admirer now feels professional, and writes daily.",
      ],
    }
    :locks => Story {
      deed: "I changed the locks against my admirer.",
      endings: [
        "The locked door is now a metaphor, and there are to be twelve volumes.",
        "The verses now come down the chimney.",
      ],
    }
    :cake => Story {
      deed: "I baked my admirer a cake.",
      endings: [
        "The cake has been taken as an answer, and a hall has been booked.",
        "There is now an Ode to the cake, and a slice is being kept under glass.",
      ],
    }
    :job => Story {
      deed: "I suggested that my admirer might help with the parish magazine.",
      endings: ["The verses now have a circulation.", "I am being serialised."],
    }
    :seaside => Story {
      deed: "I went to the seaside without telling my admirer.",
      endings: [
        "It seems that three days had cooled things wonderfully, and the verses have stopped.",
        "I find that I have been replaced in the verses by Nature.",
        "I am told that I was better as a memory, and there has not been a line since.",
      ],
    }
    :mimicry => Story {
      deed: "I sent my admirer forty stanzas of my own.",
      endings: [
        "I am told that I am too intense, and that it is over.",
        "My admirer had no idea that it was like that to receive, and has apologised.",
        "We have agreed that neither of us will ever do it again.",
      ],
    }
  }
}

fn marrow_story(counsel: Counsel) -> Story {
  match counsel {
    :bill => Story {
      deed: "I sent my rival a bill for looking at my marrow.",
      endings: [
        "He has paid, and now considers himself a shareholder.",
        "He has taken a season ticket, and brings a stool.",
      ],
    }
    :locks => Story {
      deed: "I changed the locks on the marrow house, with my rival looking on.",
      endings: [
        "He has given up and gone in for leeks, and the marrow has put on four pounds.",
        "He has pressed his face to the glass, seen the size of it, and withdrawn.",
        "Unable to get at mine, he has at last gone home and watered his own.",
      ],
    }
    :cake => Story {
      deed: "I took my rival a cake, with marrow in it.",
      endings: [
        "He had not known that they could be eaten, and has lost all wish to compete.",
        "He wept, confessed to the slugs, and has sworn to leave me in peace.",
        "He says that he cannot hate anyone who bakes like that, and has turned to dahlias.",
      ],
    }
    :job => Story {
      deed: "I had my rival put on the committee of the marrow show, to keep him busy.",
      endings: [
        "He is to be the judge.",
        "He has had the rules changed, and mine is now the wrong shape.",
      ],
    }
    :seaside => Story {
      deed: "I went to the seaside, and left the marrow at my rival’s mercy.",
      endings: [
        "The marrow has been got at. I cannot write more.",
        "He has been reading to it, and I think that it prefers him.",
      ],
    }
    :mimicry => Story {
      deed: "I crept round my rival’s marrows by night, as he does round mine.",
      endings: [
        "His are bigger. He has also had me bound over.",
        "While I was at his, he was at mine, and he had brought a spoon.",
      ],
    }
  }
}
