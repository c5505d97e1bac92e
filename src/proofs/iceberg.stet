// Why the frame with the least key is the one that the rules ask for.
part of iceberg

spec fn least_of(lanes: [u64; row_size]) -> u64 {
  min(
    min(min(lanes[0], lanes[1]), min(lanes[2], lanes[3])),
    min(min(lanes[4], lanes[5]), min(lanes[6], lanes[7])),
  )
}

proof fn key_has_its_parts(time: Size, bucket: Size, slot: Size) {
  require time < 1 << 38, bucket <= 256, slot < 1 << slot_bits

  spec key = (u64(time) <<% place_bits) | u64((bucket << slot_bits) + slot)
  claim key == key_of(time, bucket, slot)
  claim stamp_in(key) == time and bucket_in(key) == bucket and slot_in(key) == slot
}

proof fn choice_names_slot(layout: Layout, page: Page, bucket: Size, slot: Size) {
  require bucket <= layout.candidates, slot < layout.bucket_size(bucket)

  spec choice =
    Int(bucket != 0) * (layout.main_frames + (bucket - 1) * layout.overflow_frames) + slot
  claim 0 <= choice < layout.choice_count() and (choice < layout.main_frames) == (bucket == 0)
  claim layout.frame_of(page, choice) == layout.bucket_start(page, bucket) + slot
}

proof fn least_is_oldest<S: Stamp>(memory: Iceberg<S>, page: Page, least: Key) {
  require memory.is_floor(page, least)

  spec layout = memory.layout
  claim every choice in 0..layout.choice_count() {
    stamp_in(least) <= memory.time_at(layout.frame_of(page, choice))
  } by {
    if choice < layout.main_frames { prove least <= memory.key(page, 0, choice) }
  }

  claim if bucket_in(least) != 0 {
    every choice in 0..layout.main_frames { memory.permitted(page, choice) is not none }
  }
}

proof fn full_means_no_room<S: Stamp>(memory: Iceberg<S>, page: Page) {
  spec layout = memory.layout

  require every choice in 0..layout.choice_count() {
    memory.time_at(layout.frame_of(page, choice)) > 0
  }

  claim every candidate in 0..layout.candidates { memory.room(page, candidate) == 0 } by {
    prove every slot in 0..layout.overflow_frames {
      memory.time_at(layout.candidate_start(page, candidate) + slot) > 0
    } by {
      choice_names_slot(layout, page, 1 + candidate, slot)
    }
  }
}
