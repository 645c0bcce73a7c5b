test "the report has a row for each leg, and says where a mat missed her" {
  mats: List<List<Bib>> = [
    [3, 2, 1],
    [1, 3, 2],
    [2, 1, 3],
    [2, 3],
    [1, 2, 3],
    [1, 2, 3],
    [1, 2, 3],
    [1, 2, 3],
    [1, 2, 3],
    [1, 2, 3],
  ]

  race = Race.new(mats)
  expect report(try race.runner(1)) == """
    Leg               Passed  Passed by  Gained
    start to 5 km          2          0       2
    5 km to 10 km          0          1      -1
    10 km to 15 km    (a mat missed her)
    15 km to 20 km    (a mat missed her)
    20 km to 25 km         0          0       0
    25 km to 30 km         0          0       0
    30 km to 35 km         0          0       0
    35 km to 40 km         0          0       0
    40 km to finish        0          0       0

    People she passed: 2, such as [2, 3]
    Rivals: 1
      Bib 2: she passed them 1 time, and they passed her 1 time
    Shortlist: 0 shots
    """
}

test "the report ends with her shortlist" {
  // She passes both before 10 km, and bib 2 passes her back before the finish.
  mats = List.filled_by(10, mat => match mat {
    0 | 1 => [u32(3), 2, 1].list()
    9 => [2, 1, 3]
    else => [1, 3, 2]
  })

  race = Race.new(mats)
  expect report(try race.runner(1)).lines().last_items(3) == [
    "Shortlist: 2 shots",
    "  Bib 3 at 10 km, with 0 between them: she passed from 5 km to 10 km, and stayed ahead",
    "  Bib 2 at 10 km, with 1 between them: she passed from 5 km to 10 km, and fell behind again",
  ]
}

test "the made-up marathon has a mat for each name, and is accepted" {
  expect Race.new(marathon.simulate_mats(100)).leg_count() == mat_names.size - 1
}
