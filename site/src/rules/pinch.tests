const all_five = Fingers.of(Finger.all)

fn pinch_by(kind: Kind, fingers: Fingers) -> Pinch {
  Pinch.felt(kind, fingers, finger => spot_on(kind, finger))
}

test "each bolt needs the thumb, and one, two or three fingers" (fingers: Fingers) {
  others = fingers.list().count(finger => finger != :thumb)
  expect pinch_by(:small, fingers).can_hold(:small) == (fingers.thumb and others >= 1)
  expect pinch_by(:medium, fingers).can_hold(:medium) == (fingers.thumb and others >= 2)
  expect pinch_by(:large, fingers).can_hold(:large) == (fingers.thumb and others >= 3)
}

test "five tips on one side hold nothing" {
  expect not Pinch.felt(:small, all_five, _ => xy(16.0, 0.0)).can_hold(:small)
  expect not Pinch.felt(:small, all_five, _ => xy(-16.0, 0.0)).can_hold(:small)
}

test "a thumb that's on top of the bolt, or just short of it, holds nothing" {
  thumb = each(xy(-1.0, -16.0), xy(-19.0, 0.0))
  pinch =
    Pinch.felt(:small, all_five, finger => if finger == :thumb { thumb } else { xy(16.0, 0.0) })
  expect not pinch.can_hold(:small)
}
