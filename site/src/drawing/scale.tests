fn labels_for(point: Fraction) -> Text { Scale([point]).labels().filter(it => it != "").join(" ") }

expect labels_for(whole(0)) == "−5 −4 −3 −2 −1 0 1 2 3 4 5"
expect labels_for(whole(4)) == "−3 −2 −1 0 1 2 3 4 5 6 7"
expect labels_for(whole(-25)) == "−35 −30 −25 −20 −15 −10 −5 0 5 10 15"
expect labels_for(whole(1).over(whole(3))) == "−0.3 −0.2 −0.1 0 0.1 0.2 0.3 0.4 0.5 0.6 0.7"
expect labels_for(whole(4000)) == "−2000 0 2000 4000 6000"
expect labels_for(whole(4_000_000_000_000)) == "0"
expect Scale([whole(4)]).share(whole(4)) == 0.7

test "every point is at least a tick from each end" (a: Int, b: Int, bottom: u32) {
  points = [whole(a), whole(b)].map(top => top.over(whole(Int(bottom) + 1)))
  scale = Scale(points)
  expect (points + [whole(0)]).all(point => 0.1 <= scale.share(point) <= 0.9)
}
