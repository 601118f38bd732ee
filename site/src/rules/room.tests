import ./helpers { lone_lemon }

test "Next skips the Workshop, and leads through the own tricks to free play" {
  kept = List.filled_by(each(0, 2), order => {
    OwnTrick { id: "{order}", name: "Own {order}", order, start: Start.of(lone_lemon()) }
  })

  var room = Room.given(:dam), titles = List<Text>()
  while room != free_play {
    room = room.next(tabs_with(kept))
    titles.push(room.title())
  }

  expect titles.join(", ")
    == if kept.is_empty() { "Finale, Free play" } else { "Finale, Own 0, Own 1, Free play" }
}
