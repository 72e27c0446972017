// Grants for the tests of the calculations.
import time { Date, DayNumber }
import ./timeline { Percent, Spell, Tenure, Timeline }
import ./vesting { Grant, Months, Terms }

pub fn date(text: Str) -> Date { Date.parse(text) else panic("a bad date") }
pub fn day(text: Str) -> DayNumber { date(text).day_number() }

// 100 options a month for four years, after a wait of one.
pub fn usual_terms() -> Terms {
  Terms {
    options: 4800,
    starts_on: date("2025-01-01"),
    waiting_months: 12,
    vesting_months: 48,
    installment_months: 1,
  }
}

pub fn usual_grant(spells: List<Spell> = []) -> Grant { grant_from("2025-01-01", spells) }

pub fn grant_from(starts_on: Str, spells: List<Spell>, waiting_months: Months = 12) -> Grant {
  terms = Terms { ..usual_terms(), starts_on: date(starts_on), waiting_months }
  Grant { terms, tenure: Tenure(Frozen.of(Timeline(spells)), terms.starts_on) }
}

pub fn half_time_from(first: Str) -> Spell { spell(first, "9999-12-31", 50) }

pub fn spell(first: Str, last: Str, percent: Percent) -> Spell {
  Spell { first: day(first), last: day(last), percent }
}
