// With only a few keys, answers often share one.
type Few = Int where 0 <= it < 5

fn key_for(n: Few) -> GroupKey { :formula([7, 7, 7, n]) }

test "agrees with comparing every pair" (landmarks: List<Few>, answers: List<Few?>) {
  var expected = List<Group>()
  for size in reverse 1..=answers.size {
    for first, answer in answers {
      n = answer else continue
      members = List.filled_by(answers.size, i => Size(i)).filter(i => answers[i] == n)
      if members.size == size and members[0] == first {
        expected.push(Group { key: key_for(n), landmark: landmarks.find(n), members })
      }
    }
  }

  expect group(landmarks.map(key_for), answers.map(answer => answer.map(key_for))) == expected
}
