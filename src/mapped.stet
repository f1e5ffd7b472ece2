// What a sound layout means for the maps that are made from it, for proofs.

import ./bed_map { BedMap }
import ./harvests { picked, planned_harvest, planned_pickings }
import ./history { history_of, is_tidy, order_is_ignored, rotates, rules_agree }
import ./layout { harvest, is_sound, is_sound_bed, new_ones_rotate, pickings }
import ./planting { Planting, is_in_sowing_order, lists_bed }
import ./request { Demand, Request }
import ./rules { keeps_rotation, rotates_from }

// Each map has its bed's plantings, in the order that they're sown.
pub spec fn are_maps_of(maps: [BedMap], layout: [[Planting]]) -> Bool {
  maps.size == layout.size and every bed, map in maps {
    is_permutation(map.plantings, layout[bed]) and is_in_sowing_order(map.plantings)
  }
}

pub proof fn any_order_is_sound(request: Request, before: [Planting], after: [Planting], bed: Int) {
  require is_sound_bed(request, before, bed), is_permutation(after, before)
  claim is_sound_bed(request, after, bed)

  prove is_tidy(after, bed)
  prove every foot: Int { history_of(after, foot) == history_of(before, foot) } by {
    order_is_ignored(after, before, bed, foot)
  }
}

pub proof fn rotations_agree(plantings: [Planting], bed: Int) {
  require is_tidy(plantings, bed), is_in_sowing_order(plantings)
  claim keeps_rotation(plantings) == new_ones_rotate(plantings, bed)

  prove every each in plantings {
    every foot in each.from_foot..each.to_foot {
      rotates_from(plantings, foot, each.sow_week)
        == rotates(history_of(plantings, foot), bed, each.sow_week)
    }
  } by {
    rules_agree(plantings, bed, foot, each.sow_week)
  }
}

pub proof fn maps_are_sound(request: Request, maps: [BedMap], layout: [[Planting]]) {
  require is_sound(request, layout), are_maps_of(maps, layout)
  claim every bed in 0..maps.size {
    is_sound_bed(request, maps[bed].plantings, bed) and keeps_rotation(maps[bed].plantings)
  } by {
    any_order_is_sound(request, layout[bed], maps[bed].plantings, bed)
    rotations_agree(maps[bed].plantings, bed)
  }
}

pub proof fn given_are_mapped_once(request: Request, added: [Planting], maps: [BedMap]) {
  require every each in added { each.is_new }
  require every bed, map in maps { lists_bed(map.plantings, request.given() + added, bed) }
  claim every bed in 0..maps.size {
    is_permutation(
      maps[bed].plantings.filter(each => not each.is_new),
      request.given().filter(each => each.bed == bed),
    )
  } by {
    given = request.given().filter(each => each.bed == bed)
    sown = added.filter(each => each.bed == bed)
    permutation_filter(maps[bed].plantings, given + sown, each => not each.is_new)

    // Leaving out what's new keeps all that was given, and none of the rest.
    filter_all(given, each => not each.is_new)
    filter_none(sown, each => not each.is_new)
  }
}

proof fn harvests_agree(a: [[Planting]], b: [[Planting]], crop: Int, week: Int) {
  require a.size == b.size, every bed in 0..a.size { is_permutation(a[bed], b[bed]) }
  claim harvest(a, crop, week) == harvest(b, crop, week)

  if a.size > 0 {
    harvests_agree(a[..a.size - 1], b[..b.size - 1], crop, week)
    permutation_sum(a[a.size - 1], b[b.size - 1], each => picked(each, crop, week))
  }
}

proof fn maps_have_the_harvest(maps: [BedMap], layout: [[Planting]], crop: Int, week: Int) {
  require are_maps_of(maps, layout)
  claim planned_harvest(maps, crop, week) == harvest(layout, crop, week)

  harvests_agree(maps.map(map => map.plantings), layout, crop, week)
}

pub proof fn pickings_agree(a: [[Planting]], b: [[Planting]], demand: Demand) {
  require a.size == b.size, every bed in 0..a.size { is_permutation(a[bed], b[bed]) }
  claim pickings(a, demand) == pickings(b, demand)

  prove every week in 0..demand.weekly.size {
    pickings(a, demand)[week] == pickings(b, demand)[week]
  } by {
    harvests_agree(a, b, demand.crop, week)
  }
}

pub proof fn maps_have_the_pickings(maps: [BedMap], layout: [[Planting]], demand: Demand) {
  require are_maps_of(maps, layout)
  claim planned_pickings(maps, demand) == pickings(layout, demand)

  prove every week in 0..demand.weekly.size {
    planned_pickings(maps, demand)[week] == pickings(layout, demand)[week]
  } by {
    maps_have_the_harvest(maps, layout, demand.crop, week)
  }
}
