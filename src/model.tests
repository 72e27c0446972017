// A company's records, and what they earn when they're lived one day at a time. This is written
// from the words of README.md and NOTES.md, and calls none of the program's code.
import time { Date }

// Days are counted from 2025-09-01. The last one that's shown is after a February 29.
pub const first_today = 546
pub const horizon = 950

pub fn date(day: Int) -> Date { Date.of(2025, 9, 1)?.plus_days(day) else panic("a bad date") }

// `bonuses` has the options that each milestone brings forward.
pub data Award {
  holder: Int,
  options: Int,
  start: Int,
  waiting_months: Int,
  vesting_months: Int,
  installment_months: Int,
  bonuses: List<(Int, Int)>,
  expiry: Int?,
  window: Int?,
}

pub data Leaving { day: Int, until: Int? }

// Unpaid leave has a percent of 0.
pub data Away { person: Int, first: Int, last: Int?, percent: Int }

pub data Purchase { grant_id: Int, day: Int, options: Int }

// Each Map's key is the id that the server gave the row, or else the person's or the milestone's.
pub data Books {
  grants: Map<Int, Award> = Map(),
  aways: Map<Int, Away> = Map(),
  departures: Map<Int, Leaving> = Map(),
  achievements: Map<Int, Int> = Map(),
  purchases: Map<Int, Purchase> = Map(),
}

// ## Earning

fn Award.anniversary(self, months: Int) -> Int {
  time.days_between(date(0), date(@start).plus_months(months) else panic("a bad date"))
}

fn Away.covers(self, day: Int) -> Bool { @first <= day <= (@last else day) }

// Any percent of a day of any month is a whole number of these.
const month_of_work = 100 * 28 * 29 * 30 * 31

// Returns what's earned on each day up to the last.
pub fn Books.earnings(self, grant_id: Int, last: Int = horizon) -> List<Int> {
  award = @grants[grant_id]
  aways = @aways.values().filter(away => away.person == award.holder)
  left = @departures.get(award.holder)?.day else last

  var earnings = List.filled(award.start, 0), earned = 0, worked = 0, leave = 0
  var wait_ends = award.anniversary(award.waiting_months)
  var month = 0, month_began = award.start, month_ends = award.anniversary(1)
  for day in award.start..=last {
    if wait_ends <= day <= left and day <= (award.expiry else day) {
      earned = min(award.share(worked / month_of_work) + @bonus(award, day), award.options)
    }

    earnings.push(earned)

    percent = aways.filter(away => away.covers(day)).map(away => away.percent).min() else 100
    if percent == 0 {
      leave += 1
      if day < wait_ends { wait_ends += 1 }
      continue
    }

    if day == month_ends + leave {
      month += 1
      month_began = month_ends
      month_ends = award.anniversary(month + 1)
    }

    worked += month_of_work / (month_ends - month_began) * percent / 100
  }

  earnings
}

// Returns a day by which the grant has earned all that it ever will.
fn Books.settled_by(self, grant_id: Int) -> Int {
  award = @grants[grant_id]
  aways = @aways.values().filter(away => away.person == award.holder)
  last_event = max(aways.map(away => away.last else away.first).max() else 0, horizon)
  lasting = aways.first_where(away => away.last is none and away.percent > 0)
  last_event + 31 * (award.vesting_months + 1) * 100 / (lasting?.percent else 100)
}

fn Award.share(self, months: Int) -> Int {
  if months >= @vesting_months { return @options }
  @options * (months / @installment_months * @installment_months) / @vesting_months
}

fn Books.bonus(self, award: Award, day: Int) -> Int {
  award.bonuses.sum(((milestone, options)) => {
    if @achievements.get(milestone) is some(achieved) and achieved <= day { options } else { 0 }
  })
}

fn Books.purchases_of(self, grant_id: Int) -> List<Purchase> {
  @purchases.values().filter(each => each.grant_id == grant_id)
}

fn bought_by(purchases: [Purchase], day: Int) -> Int {
  purchases.sum(each => if each.day <= day { each.options } else { 0 })
}

pub fn Books.exercised(self, grant_id: Int, day: Int) -> Int {
  bought_by(@purchases_of(grant_id), day)
}

// Returns the most that one more exercise on this day can be, if it's in time.
pub fn Books.spare(self, grant_id: Int, from: Int) -> Int {
  (earnings, timely) = (@earnings(grant_id), @in_time(grant_id))
  var spare = earnings[from]
  for day in from..=horizon { spare = min(spare, earnings[day] - bought_by(timely, day)) }

  // It and all the others, late ones included, also have to fit in what's earned by the deadline.
  deadline = @deadline(grant_id) else return spare
  taken = @purchases_of(grant_id).sum(each => each.options)
  min(spare, @earnings(grant_id, deadline)[deadline] - taken)
}

// ## Lapsing

pub fn Award.deadline(self, leaving: Leaving?) -> Int? {
  var limits = List<Int>()
  if @expiry is some(day) { limits.push(day) }
  if leaving is some(left) {
    if left.until is some(day) {
      limits.push(day)
    } else if @window is some(days) {
      limits.push(left.day + days)
    }
  }

  limits.min()
}

pub fn Books.deadline(self, grant_id: Int) -> Int? {
  award = @grants[grant_id]
  award.deadline(@departures.get(award.holder))
}

fn Books.is_late(self, grant_id: Int, day: Int) -> Bool { day > (@deadline(grant_id) else day) }

fn Books.in_time(self, grant_id: Int) -> List<Purchase> {
  @purchases_of(grant_id).filter(each => not @is_late(grant_id, each.day))
}

// Returns the earned options that no exercise has used by this day.
pub fn Books.unused(self, grant_id: Int, day: Int) -> Int {
  max(@earnings(grant_id, day)[day] - bought_by(@in_time(grant_id), day), 0)
}

// Returns what's overexercised on each day up to the last. That's all of each late exercise, and
// whatever the others weren't earned for.
pub fn Books.shortfalls(self, grant_id: Int, last: Int) -> List<Int> {
  (earnings, timely) = (@earnings(grant_id, last), @in_time(grant_id))
  late = @purchases_of(grant_id).filter(each => @is_late(grant_id, each.day))
  List.filled_by(
    last + 1,
    day => bought_by(late, day) + max(bought_by(timely, day) - earnings[day], 0),
  )
}

// ## Changing

pub type Edit =
  | add_grant(Award)
  | amend_grant(Int, Award)
  | remove_grant(Int)
  | add_away(Away)
  | amend_away(Int, Away)
  | remove_away(Int)
  | depart(Int, Leaving)
  | stay(Int)
  | certify(Int, Int)
  | uncertify(Int)
  | exercise(Purchase)
  | unexercise(Int)

// `new_id` is for the row that it adds, if it adds one.
pub fn Books.apply(edit self, edit_made: Edit, new_id: Int = 0) {
  match edit_made {
    :add_grant(award) => @grants[new_id] = award
    :amend_grant(id, award) => @grants[id] = award
    :remove_grant(id) => {
      _ = @grants.swap_remove(id)
      @purchases.retain((_, each) => each.grant_id != id)
    }
    :add_away(away) => @aways[new_id] = away
    :amend_away(id, away) => @aways[id] = away
    :remove_away(id) => _ = @aways.swap_remove(id)
    :depart(person, leaving) => @departures[person] = leaving
    :stay(person) => _ = @departures.swap_remove(person)
    :certify(milestone, day) => @achievements[milestone] = day
    :uncertify(milestone) => _ = @achievements.swap_remove(milestone)
    :exercise(purchase) => @purchases[new_id] = purchase
    :unexercise(id) => _ = @purchases.swap_remove(id)
  }
}

// Returns the error's code, if the change can't be made at all.
pub fn Books.refusal(self, change: Edit, today: Int) -> Text? {
  match change {
    :add_grant(award) if @departures.get(award.holder) is some(left) and left.day < award.start =>
      "already_left"
    :add_away(away) if @has_clash(0, away) => "overlap"
    :amend_away(id, away) if @has_clash(id, away) => "overlap"
    :certify(_, day) | :exercise(Purchase { day, .. }) if day > today => "in_future"
    :exercise(new) if @is_late(new.grant_id, new.day) => "lapsed"
    :exercise(new) if new.options > @spare(new.grant_id, new.day) => "not_earned"
    else => none
  }
}

fn Books.has_clash(self, own_id: Int, new: Away) -> Bool {
  @aways.any(
    (id, other) => id != own_id
      and other.person == new.person
      and (other.percent == 0) == (new.percent == 0)
      and (other.covers(new.first) or new.covers(other.first))
  )
}

pub data Loss { grant_id: Int, options: Int, for_good: Int }

// Returns each grant whose exercised options the change would undo, in order of id.
pub fn Books.losses(self, change: Edit) -> List<Loss> {
  @grants.keys().sorted().map(id => @loss(id, change)).filter(each => each.options > 0)
}

fn removal(grant_id: Int, options: Int) -> Loss { Loss { grant_id, options, for_good: options } }

fn Books.loss(self, grant_id: Int, change: Edit) -> Loss {
  bought = @purchases_of(grant_id)
  if bought.is_empty() { return Loss { grant_id, options: 0, for_good: 0 } }
  if change == :remove_grant(grant_id) {
    return removal(grant_id, bought.sum(each => each.options))
  }

  if change is :unexercise(id) and @purchases[id].grant_id == grant_id {
    return removal(grant_id, @purchases[id].options)
  }

  // Otherwise it's the most that `overexercised` rises by on any date, and its rise in the end.
  var changed = copy self, most = 0, rise = 0
  changed.apply(change)
  last = max(@settled_by(grant_id), changed.settled_by(grant_id))
  (before, after) = (@shortfalls(grant_id, last), changed.shortfalls(grant_id, last))
  for day in 0..=last {
    rise = after[day] - before[day]
    most = max(most, rise)
  }

  Loss { grant_id, options: most, for_good: max(rise, 0) }
}

// ## Holding

// A correction that's waiting for a director. It has no person if it's to a milestone.
pub data Hold {
  change_id: Int,
  change: Edit,
  person: Int?,
  losses: List<Loss>,
  outcome: Books,  // What approving it at once would have left.
  is_out_of_date: Bool = false,
}

// Returns whose record a change is to. That's nobody's for a milestone, or a row that's gone.
pub fn Books.person(self, change: Edit) -> Int? {
  match change {
    :add_grant(award) => award.holder
    :add_away(away) => away.person
    :amend_grant(id, _) | :remove_grant(id) | :exercise(Purchase { grant_id: id, .. }) =>
      @grants.get(id)?.holder
    :amend_away(id, _) | :remove_away(id) => @aways.get(id)?.person
    :depart(person, _) | :stay(person) => person
    :unexercise(id) => @grants[(try @purchases.get(id)).grant_id].holder
    :certify(_, _) | :uncertify(_) => none
  }
}

fn row_of(change: Edit) -> (Str, Int)? {
  match change {
    :add_grant(_) | :add_away(_) | :exercise(_) => none
    :amend_grant(id, _) | :remove_grant(id) => ("grant", id)
    :amend_away(id, _) | :remove_away(id) => ("away", id)
    :depart(id, _) | :stay(id) => ("departure", id)
    :certify(id, _) | :uncertify(id) => ("milestone", id)
    :unexercise(id) => ("purchase", id)
  }
}

pub fn Books.is_blocked(self, change: Edit, hold: Hold) -> Bool {
  :exercise(new) =
    change else return row_of(change) is not none and row_of(change) == row_of(hold.change)
  award = @grants[new.grant_id]
  hold.person == award.holder
    or award.bonuses.any(((milestone, _)) => row_of(hold.change) == ("milestone", milestone))
}

// Whether an employee is shown this change, which was to `person`'s record.
pub fn Books.is_shown(self, change: Edit, person: Int?, employee: Int) -> Bool {
  match change {
    :certify(id, _) | :uncertify(id) => @grants.any(
      (_, award) => award.holder == employee and award.bonuses.any(((named, _)) => named == id)
    )
    else => person == employee
  }
}

// A milestone counts if a grant that the hold lists names it now, or would once it's corrected.
pub fn Books.outdates(self, change: Edit, hold: Hold) -> Bool {
  hold.losses.any(
    loss => @bears_on(change, loss.grant_id)
      or (change is :certify(_, _) | :uncertify(_) and hold.outcome.bears_on(change, loss.grant_id))
  )
}

fn Books.bears_on(self, change: Edit, grant_id: Int) -> Bool {
  award = @grants.get(grant_id) else return false
  match change {
    :add_grant(_) => false
    :amend_grant(id, _) | :remove_grant(id) | :exercise(Purchase { grant_id: id, .. }) =>
      id == grant_id
    :unexercise(id) => @purchases[id].grant_id == grant_id
    :add_away(_) | :amend_away(_, _) | :remove_away(_) | :depart(_, _) | :stay(_) =>
      @person(change) == award.holder
    :certify(id, _) | :uncertify(id) => award.bonuses.any(((milestone, _)) => milestone == id)
  }
}

// Returns the error's code, if the hold can't be approved.
pub fn Books.approval_refusal(self, hold: Hold, today: Int) -> Text? {
  if hold.is_out_of_date or @person(hold.change) != hold.person { return "out_of_date" }
  if @refusal(hold.change, today) is some(code) { return code }

  shown = Map.of(hold.losses, loss => (loss.grant_id, loss.options))
  has_grown = @losses(hold.change).any(loss => loss.options > (shown.get(loss.grant_id) else 0))
  if has_grown { "out_of_date" } else { none }
}
