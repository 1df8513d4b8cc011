// A printed column, and the part that everyone in town played in it.
import random { Rng }
import ./advice { Outcome, Reply, outcome_of }
import ./details { Detail, Edits, all_fit, printed_details }
import ./town { House, Person, Town, houses, town_size }
import ./tray { Tray, empty_tray }

// What the player sends to press.
pub data Draft {
  writer: House,
  edits: Edits,
  reply: Reply,
  is_by_office_boy: Bool = false,
  // A draft that was saved before there was a pending tray hasn't this, and puts nobody in it.
  fills_tray: Bool = false,
}

pub type Role = bystander | took_personally(Outcome) | inherited(from: House)

// Whether someone had their own trouble made worse, or was landed with another's.
pub fn Role.is_harmed(self) -> Bool { self is :took_personally(:worsened) | :inherited(_) }

// Other files can't build or change a Column, so every one that the page shows keeps these rules.
pub type Column {
  pub readonly week: Int,
  pub readonly draft: Draft,
  pub readonly details: List<Detail>,
  // The town as it was on the morning that the column came out.
  pub readonly town: Town,
  pub readonly roles: List<Role>,
  // The people whose letters were waiting that week, and weren't chosen.
  pub readonly passed_over: List<House>,
  // The pending tray as it was that morning.
  pub readonly tray: Tray,
}
  claim @roles.size == town_size
  claim @details == printed_details(@town[@draft.writer].situation, @draft.edits)
  claim all_fit(@details, @town[@draft.writer].situation)
  // A reader takes a column personally when every printed detail fits them, and only then.
  claim every house in 0..town_size {
    (@roles[house] is :took_personally(_)) == all_fit(@details, @town[house].situation)
  }
  // The writer is exposed when the details fit nobody else, and only then.
  claim (@roles[@draft.writer] == :took_personally(:exposed)) == every house in 0..town_size {
    house == @draft.writer or not all_fit(@details, @town[house].situation)
  }
  // Nobody else is ever exposed.
  claim every house in 0..town_size {
    house == @draft.writer or @roles[house] != :took_personally(:exposed)
  }
  // The advice works on each reader's own trouble.
  claim every house in 0..town_size {
    if @roles[house] is :took_personally(outcome) {
      outcome == outcome_of(@draft.reply.counsel, @draft.reply.manner, @town[house].situation)
        or (outcome == :exposed and house == @draft.writer)
    }
  }
  // Nobody inherits a trouble unless its owner really passed it on.
  claim every role in @roles {
    if role is :inherited(from) { @roles[from] == :took_personally(:passed_on) }
  }
  claim has_one_heir_at_most(@roles)
  claim is_new_to_each_heir(@roles, @town)
  claim every from in 0..town_size { stays_in_town_if_it_can(@roles, @town, House(from)) }

spec fn has_one_heir_at_most(roles: [Role]) -> Bool {
  every later in 0..roles.size {
    every earlier in 0..later {
      if roles[later] is :inherited(_) { roles[earlier] != roles[later] }
    }
  }
}

// Nobody is landed with the kind of trouble that they had already.
spec fn is_new_to_each_heir(roles: [Role], town: Town) -> Bool {
  roles.size == town_size and every house in 0..town_size {
    if roles[house] is :inherited(from) {
      town[house].situation.trouble != town[from].situation.trouble
    }
  }
}

// A trouble that's passed on leaves town only if every bystander who's left has one like it.
spec fn stays_in_town_if_it_can(roles: [Role], town: Town, from: House) -> Bool {
  roles.size == town_size
    and if roles[from] == :took_personally(:passed_on) and not roles.has(:inherited(from)) {
      every house in 0..town_size {
        if roles[house] == :bystander {
          town[house].situation.trouble == town[from].situation.trouble
        }
      }
    }
}

pub fn publish(
  week: Int,
  town: Town,
  draft: Draft,
  edit rng: Rng,
  passed_over: [House] = [],
  tray: Tray = empty_tray(),
) -> Column {
  claim result.week == week and result.town == town and result.draft == draft
  claim result.passed_over == passed_over and result.tray == tray

  details = printed_details(town[draft.writer].situation, draft.edits)
  var roles = houses().map(house => first_role(town, draft, details, house))
  pass_troubles_on(edit roles, town, edit rng)
  Column { week, draft, details, town, roles, passed_over, tray }
}

fn first_role(town: Town, draft: Draft, details: [Detail], house: House) -> Role {
  situation = town[house].situation
  if not all_fit(details, situation) { return :bystander }
  if house == draft.writer and fits_nobody_else(town, details, house) {
    return :took_personally(:exposed)
  }

  :took_personally(outcome_of(draft.reply.counsel, draft.reply.manner, situation))
}

fn fits_nobody_else(town: Town, details: [Detail], writer: House) -> Bool {
  houses().all(house => house == writer or not all_fit(details, town[house].situation))
}

// Each trouble that's passed on goes to a bystander who didn't have one like it. If there's no such
// person left, it leaves town.
fn pass_troubles_on(edit roles: List<Role>, town: Town, edit rng: Rng) {
  require roles.size == town_size
  proved require every role in roles { role is not :inherited(_) }
  claim only_adds_heirs(old roles, roles)
  claim has_one_heir_at_most(roles) and is_new_to_each_heir(roles, town)
  claim every from in 0..town_size { stays_in_town_if_it_can(roles, town, House(from)) }

  for done, from in houses() {
    invariant every role in roles {
      if role is :inherited(giver) { giver < done }
    }

    invariant has_one_heir_at_most(roles) and is_new_to_each_heir(roles, town)
    invariant every giver in 0..done { stays_in_town_if_it_can(roles, town, House(giver)) }

    if roles[from] != :took_personally(:passed_on) { continue }
    trouble = town[from].situation.trouble
    heirs = houses()
      .filter(house => roles[house] == :bystander and town[house].situation.trouble != trouble)
    if not heirs.is_empty() { roles[heirs[rng.below(heirs.size)]] = :inherited(from) }
  }
}

spec fn only_adds_heirs(before: [Role], after: [Role]) -> Bool {
  after.size == before.size and every house in 0..before.size {
    after[house] == before[house]
      or (before[house] == :bystander
        and after[house] is :inherited(from)
        and before[from] == :took_personally(:passed_on))
  }
}

// What happened to someone who took a column personally. `person` is as they were beforehand.
pub data Response { key house: House, person: Person, outcome: Outcome, heir: House? }

pub fn Column.writer(self) -> read Person { @town[@draft.writer] }

pub fn Column.response_of(self, house: House) -> Response? {
  claim (result is not none) == all_fit(@details, @town[house].situation)
  claim if result is some(response) {
    response.house == house
      and response.person == @town[house]
      and @roles[house] == :took_personally(response.outcome)
      and (if response.heir is some(heir) { @roles[heir] == :inherited(house) })
      and (response.heir is none) == not @roles.has(:inherited(house))
  }

  :took_personally(outcome) = @roles[house] else return none
  heir = houses().first_where(other => @roles[other] == :inherited(house))
  Response { house, person: @town[house], outcome, heir }
}

pub fn Column.writers_response(self) -> Response {
  claim @response_of(@draft.writer) == result

  @response_of(@draft.writer) else panic("a letter always fits its writer")
}

// The readers who wrongly believe that the letter was about them.
pub fn Column.mistaken_readers(self) -> List<Response> {
  claim every house in 0..town_size {
    result.any(response => response.house == house)
      == (house != @draft.writer and all_fit(@details, @town[house].situation))
  }

  // Nobody is exposed while there's someone to hide behind, or hidden while there isn't.
  claim result.is_empty() == @is_writer_exposed()

  // Each is listed once, with what really became of them.
  claim every later in 0..result.size {
    every earlier in 0..later { result[earlier].house != result[later].house }
  }

  claim every response in result { @response_of(response.house) == response }

  others = houses().filter(house => house != @draft.writer)
  prove every later in 0..others.size {
    every earlier in 0..later { others[earlier] != others[later] }
  }

  others.filter_map(house => @response_of(house))
}

// The writer comes first.
pub fn Column.responses(self) -> List<Response> {
  claim result.size >= 1 and @response_of(@draft.writer) == result[0]
  claim result[1..] == @mistaken_readers()

  [@writers_response()] + @mistaken_readers()
}

// Someone who was landed with the trouble of the house `from`.
pub data Heir { key house: House, from: House }

pub fn Column.heirs(self) -> List<Heir> {
  claim every heir: Heir {
    result.has(heir) == (@roles[heir.house] == :inherited(heir.from))
  }

  houses().filter_map(house => {
    :inherited(from) = @roles[house] else return none
    some(Heir { house, from })
  })
}

pub fn Column.is_writer_exposed(self) -> Bool {
  @roles[@draft.writer] == :took_personally(:exposed)
}

pub fn Column.harmed_count(self) -> Int { @roles.count(role => role.is_harmed()) }
