// When a job is allowed, and what it does.
import ../games { Game, Job, Month, Refusal }
import ../layout { Place }
import ../market { Sale }
import ../trees { Limb }
import ../varieties { Variety }
import ./seasons

// What a sale brings in, after a penny an apple for the pickers.
pub spec fn cleared(sale: Sale) -> Int {
  sale.apples * sale.grams_each * sale.pence_per_kilo / 1000 - sale.apples
}

// The only reasons for which a job may be refused.
pub spec fn refusal(game: Game, place: Place, job: Job) -> Refusal? {
  limb = game.orchard.trees[place.plot].limbs[place.level]
  match job {
    :graft(_) if game.month is not :march => :wrong_month
    :graft(scion) if scion == limb.variety => :same_variety
    :graft(_) if game.hours < 5 => :no_hours
    :graft(_) if game.pence < 3000 => :no_money
    :thin(_) if game.month is not :june | :august => :wrong_month
    :thin(keep) if limb.tally.hanging <= keep => :nothing_to_thin
    :thin(_) if game.hours == 0 => :no_hours
    :pick if game.month is not :september | :october => :wrong_month
    :pick if limb.tally.hanging == 0 => :nothing_to_pick
    :pick if cleared(game.offer(place)) <= 0 => :not_worth_picking
    else => none
  }
}

// What a job does to its limb, to the month's hours and to the cash.
pub spec fn is_carried_out(before: Game, after: Game, place: Place, job: Job) -> Bool {
  was = before.orchard.trees[place.plot].limbs[place.level]
  now = after.orchard.trees[place.plot].limbs[place.level]
  hours = before.hours - after.hours
  gain = after.pence - before.pence
  match job {
    :graft(scion) => is_grafted(now, scion) and hours == 5 and gain == -3000
    :thin(keep) => {
      apples = min(was.tally.hanging - keep, 50 * before.hours)
      is_thinned(was, now, apples, before.month) and hours == (apples + 49) / 50 and gain == 0
    }
    :pick => {
      sale = before.offer(place)
      is_picked(was, now, sale, before.month) and hours == 0 and gain == cleared(sale)
    }
  }
}

spec fn is_grafted(limb: Limb, scion: Variety) -> Bool {
  limb.variety == scion and limb.growth is :scion and limb.tally.blossoms == 0 and limb.sale is none
}

// Only June's thinning counts as early.
spec fn is_thinned(was: Limb, now: Limb, apples: Int, month: Month) -> Bool {
  early = if month is :june { apples } else { 0 }
  now == Limb { ..was, tally: now.tally }
    and seasons.is_same_bloom(was.tally, now.tally)
    and now.tally.hanging == was.tally.hanging - apples
    and now.tally.thinned_early == was.tally.thinned_early + early
    and now.tally.thinned_late == was.tally.thinned_late + apples - early
    and now.tally.picked_early == was.tally.picked_early
    and now.tally.picked_late == was.tally.picked_late
}

// Only September's picking counts as early.
spec fn is_picked(was: Limb, now: Limb, sale: Sale, month: Month) -> Bool {
  early = if month is :september { sale.apples } else { 0 }
  now == Limb { ..was, tally: now.tally, sale }
    and seasons.is_same_bloom(was.tally, now.tally)
    and sale.apples == was.tally.hanging
    and now.tally.hanging == 0
    and now.tally.thinned_early == was.tally.thinned_early
    and now.tally.thinned_late == was.tally.thinned_late
    and now.tally.picked_early == was.tally.picked_early + early
    and now.tally.picked_late == was.tally.picked_late + sale.apples - early
}
