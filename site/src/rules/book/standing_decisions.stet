// Records, skips and ends the decisions that are for every year.
part of book

// Records a commemoration or an override for every year from this one. If the observance has no
// date in this year, there's nothing to record it against.
pub fn Book.decide_every_year(edit self, id: Int, year: Year, ruling: Lasting) {
  claim keeps_earlier_years(old self, self, year)
  claim every any_year: Year {
    if ruling == :commemorated { settle_alike(old self, self, any_year) }
  }

  // It's recorded last, and an override against just what outranks it now. Of the one-year
  // decisions, only those go that a one-year decision would replace.
  claim every date: Date {
    if @observances.get(id)?.when.date_in(year) == date {
      against = if ruling == :commemorated {
        []
      } else {
        (old self).rivals_above(:observance(id), date)
      }

      @standing.last() == Standing { observance: id, ruling, against, first: year }
        and every other: Decision {
          @decisions.has(other)
            == (old @decisions.has(other)
              and not (old self).replaces(Decision { entry: :observance(id), date, ruling }, other))
        }
    }
  }

  claim every it in old @standing {
    it.is_for(:observance(id), ruling.kind()) or @standing.has(it)
  }

  claim identical(self, Book { ..old self, decisions: @decisions, standing: @standing })

  observance = @observances.get(id) else return
  date = observance.when.date_in(year) else return
  this_year = @as_recorded(Decision { entry: :observance(id), date, ruling })
  new = Standing { observance: id, ruling, against: this_year.against else [], first: year }
  @decisions = without(@decisions, other => @replaces(this_year, other))
  @standing = standing_years.with_new(@standing, new)
}

pub fn Book.set_skipped(edit self, which: Standing, year: Year, is_skipped: Bool) {
  claim keeps_earlier_years(old self, self, year)
  claim only_changes_standing(which, old self, self)
  claim if old @standing.has(which) { @standing.has(which.with_skip(year, is_skipped)) }

  at = @standing.find(which) else return
  @standing[at] = which.with_skip(year, is_skipped)
}

pub fn Book.end_standing(edit self, which: Standing, year: Year) {
  claim keeps_earlier_years(old self, self, year)
  claim only_changes_standing(which, old self, self)
  claim every it in @standing {
    it == which.before(year) or (it != which and old @standing.has(it))
  }

  @standing = standing_years.stopped(@standing, year, it => it == which)
}

// The standing overrides that apply in this year, with nothing in them about any other.
pub fn Book.overrides_in(self, year: Year) -> List<Standing> {
  claim if are_apart(@standing) { standing_promises.one_each(result) }
  claim every it: Standing {
    result.has(it) == any whole in @standing {
      whole.ruling is :overriding(_)
        and whole.applies_in(year)
        and it == Standing { ..whole, last: none, skips: [] }
    }
  }

  standing_years.overrides_in(@standing, year)
}

pub fn Book.commemorates_every_year(self, entry: EntryId, date: Date) -> Bool {
  standing_years.commemorates(@standing, entry, Year.of(date.year) else return false)
}
