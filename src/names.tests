// What follows for the plan when names match.
import io
import system { FakeDisk }
import ./app { App }
import ./fixtures { baby_folder, disk_with, example, plan_on }
import ./report

with Fs, Disk, FileInfo, FileControl = FakeDisk.new()

test "a kind with a Turkish capital is the same kind" {
  (have, wanted) = each(("içlik", "İçlik"), ("zıbın", "ZIBIN"))
  var sources = example()
  sources.garments += "Priya,{have},3,Little Wren,0-3 months,any,"
  sources.wanted += "{wanted},3,any"
  plan = plan_on("2027-02-01", sources)
  expect report.still_needed(plan).entries[0].lines.filter(line => not line.starts_with("("))
    == ["1 × cardigan"]
  expect plan.shopping.filter(line => line.date == plan.today).map(line => line.kind)
    == ["cardigan"]
  expect plan.kinds.has(wanted) and not plan.kinds.has(have)
}

test "a bag with a Turkish capital is the same bag, but other accents still count" {
  var sources = example()
  sources.garments += """
    İpek,bodysuit,2,Petit Lune,1 month,any,
    ipek,bodysuit,3,Little Wren,0-3 months,any,
    Zoë,bodysuit,1,Nordvik,80,any,
    Zoe,bodysuit,1,Nordvik,80,any,
    """
  Fs.files = disk_with(sources).files
  var app = App.load(baby_folder("2027-02-01"))
  expect app.plan.bags[8..].map(bag => bag.name) == ["İpek", "Zoë", "Zoe"]
  expect report.pass_along(app.plan, app.opened).entries.last() is some(entry)
    and entry.heading == "İpek"
    and entry.lines == ["2 × bodysuit (Petit Lune 1 month): outgrown"]

  io.save("baby/opened.txt", "IPEK\n")
  app.reload()
  expect app.opened.keys() == ["İpek"]
}

test "a straight and a curly apostrophe make two bags" {
  var sources = example()
  sources.garments += """
    Jo's bag,bodysuit,2,Petit Lune,1 month,any,
    Jo’s bag,bodysuit,3,Little Wren,0-3 months,any,
    """
  plan = plan_on("2027-01-07", sources)
  expect plan.bags[8..].map(bag => bag.name) == ["Jo's bag", "Jo’s bag"]

  printed = report.text(plan, Set())
  expect printed.ends_with("\n  Jo's bag     the whole bag, unopened (2 garments)\n")
  expect not printed.contains("Jo’s bag")
}
