test "a tree of any size finds just the boxes in range" {
  count = each(0, 1, 16, 17, 256, 257, 4100)
  points = List.filled_by(count, i => Point { x: F64(i % 70), y: F64(i / 70), z: F64(i % 3) })
  tree = BoxTree(count, (i, _) => points[i])
  site = Point { x: 3.0, y: 4.0, z: 0.0 }
  for range_squared in [0.5, 25.0, 900.0, 1e9] {
    var found = List<u32>()
    tree.find(site, range_squared, 5, edit found)
    expect found.map(i => Int(i) - 5)
      == List.filled_by(count, i => i).filter(i => points[i].chord_squared(site) < range_squared)
  }
}

test "a visit reaches just the blocks in range, even beyond the first sixteen districts" {
  tree = BoxTree(4700, (i, _) => Point { x: F64(i / lanes), y: 0.0, z: 0.0 })
  for middle in [0, 16, 255, 293] {
    site = Point { x: F64(middle), y: 0.0, z: 0.0 }
    var visited = List<Int>()
    tree.visit(site, 10.0, (district, blocks) => {
      for_each_lane(blocks.in_range(site, 10.0), k => visited.push(district * lanes + k))
    })

    expect visited == List.filled_by(294, i => i).filter(block => (block - middle).abs() <= 3)
  }
}
