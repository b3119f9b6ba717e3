import ./helpers { parse_reports, sample_layout }

fn lines_after(reports: [Str]) -> Text {
  draw(sample_layout(), parse_reports(reports)).map((key, value) => "{key} = {value}").join("\n")
}

test "the board shows each pen's makeup, and where two helpers differ" {
  lines = lines_after([
    "cai 1 08:00 pass in sara-1 calf male 3",
    "ann 1 08:05 shift north ann bo",
    "ann 2 08:10 pass north sara-1 calf male 2",
    "bo 1 08:10 pass north sara-1 calf male 1",
    "bo 2 08:11 pass north sara-1 calf female 1",
    "cai 2 08:15 pass south gaup-1 adult female 1",
  ])
  expect lines == """
    total = 3
    pen corral = 1 working
    holds corral sara-1 calf male = 1
    short corral gaup-1 adult female = 1
    disputed corral north = yes
    pen sara-pen = 2 disputed
    holds sara-pen sara-1 calf male = 2
    disputed sara-pen north = yes
    pen sara-spare = 0 empty
    pen gaup-pen = 1 ready
    holds gaup-pen gaup-1 adult female = 1
    tally in first cai = 3 counted
    tally north ann/1 ann = 2 counted
    differs north ann/1 sara-1 calf male ann = 2
    tally north ann/1 bo = 2 compared
    differs north ann/1 sara-1 calf male bo = 1
    differs north ann/1 sara-1 calf female bo = 1
    tally south first cai = 1 counted
    """
}
