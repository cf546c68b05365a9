// The lemmas and terms that only fitting.stet's proofs use.

part of fitting

spec fn are_seen(among: [Target], screen: Screen) -> Bool {
  every target in among {
    target.knows_its_eyes(screen) and recorded.has_valid(target.samples(), screen)
  }
}

proof fn counts_valid_eyes(among: [Target], screen: Screen) {
  spec left = among.count(target => recorded.has_eye(target.looks(), :left, screen))
  spec right = among.count(target => recorded.has_eye(target.looks(), :right, screen))

  claim if are_seen(among, screen) { left + right >= among.size }
  claim if are_seen(among, screen) { left == among.count(target => target.has_steady(:left)) }
  claim if are_seen(among, screen) { right == among.count(target => target.has_steady(:right)) }

  if are_seen(among, screen) {
    prove every target in among {
      target.has_steady(:left) == recorded.has_eye(target.looks(), :left, screen)
        and target.has_steady(:right) == recorded.has_eye(target.looks(), :right, screen)
        and (target.has_steady(:left) or target.has_steady(:right))
    }
  }
}
