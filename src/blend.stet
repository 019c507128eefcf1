// Honey by where it came from, in whole grams.
import decimal

// A site's honey has no flower if no bloom was recorded there at the time.
pub type Source = unknown | site(id: Int, flower: Text?)

pub type Amount = Int where it >= 0
pub data Share { source: Source, amount: Amount }

pub type Blend { pub readonly shares: List<Share> = [], pub readonly total: Amount = 0 }
  claim @total == @shares.sum(share => share.amount)
  claim @shares.all_distinct(share => share.source)

pub fn Blend.new() -> Blend { Blend {} }

pub spec fn Blend.amount_of(self, source: Source) -> Int {
  @shares.sum(share => if share.source == source { share.amount } else { 0 })
}

pub spec fn Blend.has(self, source: Source) -> Bool {
  any share in @shares { share.source == source }
}

// Whether `portion` is `part / whole` of `grams`, to within less than a gram.
pub spec fn is_in_proportion(portion: Int, grams: Int, part: Int, whole: Int) -> Bool {
  (portion * whole - part * grams).abs() < whole
}

pub fn Blend.add(edit self, source: Source, amount: Amount) {
  claim @total == (old self).total + amount
  claim every other: Source {
    @amount_of(other) == (old self).amount_of(other) + if other == source { amount } else { 0 }
  }

  claim every other: Source {
    if @has(other) { other == source or (old self).has(other) }
  }

  if amount > 0 { _ = @add_near(0, source, amount) }
}

// Looks for the source's share at `guess` before it searches, and returns where that share is.
fn Blend.add_near(edit self, guess: Int, source: Source, amount: Amount) -> Int {
  claim @total == (old self).total + amount
  claim every other: Source {
    @amount_of(other) == (old self).amount_of(other) + if other == source { amount } else { 0 }
  }

  claim every other: Source {
    if @has(other) { other == source or (old self).has(other) }
  }

  found: Int? = if @shares.get(guess)?.source == source {
    guess
  } else {
    @shares.find_where(share => share.source == source)
  }

  @total += amount
  if found is some(at) {
    @shares[at].amount += amount
    return at
  }

  @shares.push(Share { source, amount })
  @shares.size - 1
}

pub fn Blend.mix_in(edit self, other: Blend) {
  claim @total == (old self).total + other.total
  claim every source: Source {
    @amount_of(source) == (old self).amount_of(source) + other.amount_of(source)
  }

  claim every source: Source {
    if @has(source) { other.has(source) or (old self).has(source) }
  }

  // Large blends tend to list their sources in the same order, which saves most of the searches.
  var next = 0
  for at, share in other.shares {
    invariant @total == (old self).total + other.shares[..at].sum(each => each.amount)
    invariant every source: Source {
      @amount_of(source)
        == (old self).amount_of(source)
          + other.shares[..at].sum(each => if each.source == source { each.amount } else { 0 })
    }

    if share.amount > 0 { next = @add_near(next, share.source, share.amount) + 1 }
  }
}

pub fn Blend.without_unknown(self) -> Blend {
  claim result.total == @total - @amount_of(:unknown)
  claim every source: Source {
    result.amount_of(source) == if source is :unknown { 0 } else { @amount_of(source) }
  }

  claim every source: Source {
    if result.has(source) { @has(source) }
  }

  shares = @shares.filter(share => share.source is not :unknown and share.amount > 0)
  Blend { total: shares.sum(share => share.amount), shares }
}

// Returns `grams` of honey in the same proportions, with each share rounded by less than a gram.
pub fn Blend.scaled_to(self, grams: Amount) -> Blend {
  require @total > 0
  claim result.total == grams
  claim result.shares.size == @shares.size
  claim every at, share in result.shares {
    share.source == @shares[at].source
      and (share.amount * @total - @shares[at].amount * grams).abs() < @total
  }

  claim every source: Source {
    is_in_proportion(result.amount_of(source), grams, @amount_of(source), @total)
  } by {
    if @shares.find_where(share => share.source == source) is some(at) {
      has_one_share(self, at)
      has_one_share(result, at)
    }
  }

  amounts = decimal.split_by_weights(grams, @shares.map(share => Int(share.amount)))
    else panic("no amount is negative, and one is positive")
  shares =
    List.filled_by(@shares.size, at => Share { source: @shares[at].source, amount: amounts[at] })
  Blend { shares, total: grams }
}

// Removes `grams` of well-stirred honey, and returns it.
pub fn Blend.draw(edit self, grams: Amount) -> Blend {
  require 0 < grams <= @total
  claim result.total == grams and @total == (old self).total - grams
  claim result.shares.size == @shares.size == (old @shares).size
  claim every at, share in old @shares {
    result.shares[at].source == share.source
      and @shares[at].source == share.source
      and result.shares[at].amount + @shares[at].amount == share.amount
  }

  claim every source: Source {
    result.amount_of(source) + @amount_of(source) == (old self).amount_of(source)
  }

  claim every source: Source {
    is_in_proportion(
      result.amount_of(source),
      grams,
      (old self).amount_of(source),
      (old self).total,
    )
  }

  drawn = @scaled_to(grams)
  for at, share in drawn.shares { @shares[at].amount -= share.amount }
  @total -= grams
  drawn
}

// The sources that earned a gain, each with its part in any unit, such as the time spent there.
pub type Earners { parts: Map<Source, Amount> = Map(), pub readonly total: Amount = 0 }
  claim @total == @parts.values().sum()

pub fn Earners.new() -> Earners { Earners {} }

pub spec fn Earners.part_of(self, source: Source) -> Int { @parts.get(source) else 0 }
pub spec fn Earners.has(self, source: Source) -> Bool { @parts.has(source) }

pub fn Earners.add(edit self, source: Source, part: Amount) {
  claim @total == (old self).total + part
  claim every other: Source {
    @part_of(other) == (old self).part_of(other) + if other == source { part } else { 0 }
  }

  claim every other: Source { @has(other) == (other == source or (old self).has(other)) }

  @parts.get_or_insert(source, 0) += part
  @total += part
}

// Gives each source its part of `grams` of honey, rounded by less than a gram.
fn Earners.divide(self, grams: Amount) -> Blend {
  require @total > 0
  claim result.total == grams
  claim every source: Source { result.has(source) == @has(source) }
  claim every source: Source {
    is_in_proportion(result.amount_of(source), grams, @part_of(source), @total)
  } by {
    if @parts.keys().find(source) is some(at) { has_one_share(result, at) }
  }

  sources = @parts.keys()
  amounts = decimal.split_by_weights(grams, @parts.values().map(part => Int(part)))
    else panic("no part is negative, and one is positive")
  shares = List.filled_by(sources.size, at => Share { source: sources[at], amount: amounts[at] })
  Blend { shares, total: grams }
}

// Brings the blend to a weight that was measured. A loss comes out of every source in proportion.
// A gain is divided in the proportions of `earners`, or is unknown if there are none.
pub fn Blend.reweigh(edit self, grams: Amount, earners: Earners = Earners()) {
  claim @total == grams
  claim every source: Source {
    if @has(source) {
      source is :unknown or earners.has(source) or (old self).has(source)
    }
  }

  claim if earners.total == 0 { @amount_of(:unknown) >= grams - (old self).total }

  claim every source: Source {
    is_reweighed(
      @amount_of(source),
      source,
      old self,
      grams,
      earners.part_of(source),
      earners.total,
    )
  }

  // No source gets more than all of a gain, and one that earned nothing gets none of it.
  claim every source: Source {
    if grams >= (old self).total and source is not :unknown {
      @amount_of(source) - (old self).amount_of(source)
        <= if earners.has(source) { grams - (old self).total } else { 0 }
    }
  }

  gain = grams - @total
  if gain < 0 {
    self = @scaled_to(grams)
  } else if earners.total > 0 {
    @mix_in(earners.divide(gain))
  } else {
    @add(:unknown, gain)
  }
}

// Whether a source should have `amount` once `before` weighs `grams`, if it earned `part / whole`
// of any gain.
pub spec fn is_reweighed(
  amount: Int,
  source: Source,
  before: Blend,
  grams: Int,
  part: Int,
  whole: Int,
) -> Bool {
  (had, gain) = (before.amount_of(source), grams - before.total)
  if gain < 0 { return is_in_proportion(amount, grams, had, before.total) }
  if whole > 0 { return is_in_proportion(amount - had, gain, part, whole) }
  amount == had + if source is :unknown { gain } else { 0 }
}

proof fn has_one_share(blend: Blend, at: Int) {
  require 0 <= at < blend.shares.size
  claim blend.amount_of(blend.shares[at].source) == blend.shares[at].amount
}
