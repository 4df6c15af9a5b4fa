// Lemmas for the claims in road.stet.
part of road

proof fn opens_on(road: Road, day: Int, open: Int) {
  require day <= open and not is_closed(road, open)
  require every shut in day..open { is_closed(road, shut) }
  claim first_open(road, day) == open
}
