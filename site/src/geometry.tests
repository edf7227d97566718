// A dot is 17 across with its rim, and 1.6 times that as it's struck. No loop has over 32 pulses.
test "in any arrangement, the middle's dots are clear of each other and of the rings' notes" {
  pulse_count = each(2..=32)
  places = List.filled_by(5 * pulse_count, at => {
    polar(pulse_angle(at / 5, pulse_count), melody_radius(at % 5 + 1))
  })

  for at, place in places {
    expect place.radius() + 1.6 * 8.5 < ring_radius(:inner) - 40.0
    expect places[..at].all(other => (other.x - place.x).hypot(other.y - place.y) > 16.999)
  }
}
