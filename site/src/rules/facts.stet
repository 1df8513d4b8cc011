// The five things that can be true of someone in Little Tattling. Each belongs to a broader group,
// which is all that a letter gives away once that detail has been blurred.

pub type Bank = north | south

pub table Street | label: Str    | bank: Bank {
  church_walk    | "Church Walk" | :north
  mill_lane      | "Mill Lane"   | :north
  goose_green    | "Goose Green" | :south
  pudding_row    | "Pudding Row" | :south
}

pub type Calling = shop | craft | profession

pub table Trade | calling: Calling {
  baker         | :shop
  grocer        | :shop
  joiner        | :craft
  potter        | :craft
  teacher       | :profession
  doctor        | :profession
}

pub type Coat = fur | feathers

pub table Pet | label: Str | coat: Coat {
  cat         | "a cat"    | :fur
  dog         | "a dog"    | :fur
  parrot      | "a parrot" | :feathers
  hens        | "hens"     | :feathers
}

// Where the person who causes a trouble is to be found.
pub type Circle = household | neighbours | society

pub table Trouble | label: Str        | circle: Circle {
  lodger          | "lodger"          | :household
  sister          | "sister"          | :household
  ladder          | "ladder-borrower" | :neighbours
  trombone        | "trombonist"      | :neighbours
  admirer         | "admirer"         | :society
  marrow          | "marrow rival"    | :society
}

pub type Skin = thin | thick

// This is the temper of the person who causes a trouble, and not of the one who suffers it.
pub table Temper | skin: Skin {
  proud          | :thin
  timid          | :thin
  forgetful      | :thick
  brazen         | :thick
}

// Anyone can see a street, a trade and a pet. A trouble and its temper are private.
pub data Situation { street: Street, trade: Trade, pet: Pet, trouble: Trouble, temper: Temper }
