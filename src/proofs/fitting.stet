// The lemmas and terms that only fitting.stet's proofs use.

part of fitting

spec fn are_seen(among: [Target], screen: Screen) -> Bool {
  every target in among {
    target.knows_its_eyes(screen) and recorded.has_valid(target.samples(), screen)
  }
}

proof fn counts_valid_eyes(among: [Target], screen: Screen) {
  spec left = among.count(target => recorded.has_eye(target.looks(), :left, screen))
  spec right = among.count(target => recorded.has_eye(target.looks(), :right, screen))

  claim if are_seen(among, screen) { left + right >= among.size }
  claim if are_seen(among, screen) { left == among.count(target => target.has_steady(:left)) }
  claim if are_seen(among, screen) { right == among.count(target => target.has_steady(:right)) }

  if are_seen(among, screen) {
    prove every target in among {
      target.has_steady(:left) == recorded.has_eye(target.looks(), :left, screen)
        and target.has_steady(:right) == recorded.has_eye(target.looks(), :right, screen)
        and (target.has_steady(:left) or target.has_steady(:right))
    } by {
      sees_an_eye(target, screen)
    }
  }
}

proof fn sees_an_eye(target: Target, screen: Screen) {
  require target.knows_its_eyes(screen), recorded.has_valid(target.samples(), screen)

  claim target.has_steady(:left) == recorded.has_eye(target.looks(), :left, screen)
  claim target.has_steady(:right) == recorded.has_eye(target.looks(), :right, screen)
  claim target.has_steady(:left) or target.has_steady(:right)

  prove every i, fixation in target.fixations { identical(target.looks()[i], fixation.samples) }
  prove any fixation in target.fixations { recorded.has_valid(fixation.samples, screen) }
}
