// The lemmas behind closest.stet's claims, and the terms that only they and its helpers use.

part of closest

spec fn look_back(dependencies: [List<Size>]) -> Bool {
  every at, direct in dependencies {
    every each in direct { each < at }
  }
}

// The dependencies of each event before `end` are in `turned`, the other way round.
spec fn are_turned(turned: [List<Size>], dependencies: [List<Size>], end: Int) -> Bool {
  last = dependencies.size - 1
  turned.size == dependencies.size and end <= dependencies.size and every at in 0..end {
    every needed in dependencies[at] {
      needed < at and any each in turned[last - needed] { each == last - at }
    }
  }
}

spec fn is_mirror(order: [Size], image: [Size], size: Int) -> Bool {
  order.size == image.size
    and every nth, at in order { at == size - 1 - image[image.size - 1 - nth] }
}

proof fn mirror_has_each_once(order: [Size], image: [Size], size: Size) {
  require is_mirror(order, image, size) and has_each_once(image, size)
  claim has_each_once(order, size)

  prove every at: Size { order.count_of(at) == Int(at < size) } by {
    if at < size { mirror_keeps_count(order, image, size, at) }
  }
}

proof fn mirror_keeps_count(order: [Size], image: [Size], size: Size, at: Size) {
  require is_mirror(order, image, size) and at < size
  decreases order.size
  claim order.count_of(at) == image.count_of(size - 1 - at)

  if not order.is_empty() {
    mirror_keeps_count(order[..order.size - 1], image[1..], size, at)
  }
}

proof fn mirror_follows(
  order: [Size],
  image: [Size],
  dependencies: [List<Size>],
  turned: [List<Size>],
) {
  require is_mirror(order, image, dependencies.size)
    and are_turned(turned, dependencies, dependencies.size)
  require has_each_once(order, dependencies.size) and follows(image, turned)
  claim follows(order, dependencies)

  last = order.size - 1
  prove every nth, at in order {
    every needed in dependencies[at] {
      any sooner in 0..nth { order[sooner] == needed }
    }
  } by {
    prove order.has(needed)
    found = order.find(needed) else 0
    prove image[last - found] == dependencies.size - 1 - needed
    prove any before in 0..last - found { image[before] == dependencies.size - 1 - at }
    prove every before in 0..last - found {
      if image[before] == dependencies.size - 1 - at { found < nth }
    } by {
      prove order[last - before] == at
      if nth < last - before { count_of_repeated(order, nth, last - before) }
    }
  }
}
