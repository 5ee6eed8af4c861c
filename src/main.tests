// These tests run the real main on a simulated machine.
import server/scenarios {
  CommandResult, check_all_or_nothing, read_file, run_command, start_command, write_file,
}
import ./chart/picture/reading { panels_of }
import ./samples { header_with, offers_header }

// Tables that several tests use

const years_csv = "year,loss\nstorm,100\ncalm,\nstorm,700.01\n"

const offers_csv = """
  offer,layer,premium,deductible,limit,yearly_cap
  Tower,Primary,20,10,90,120
  Tower,Excess,5.50,100,500,
  """

const three_years = "year,loss\n1,200\n2,\n3,900\n"

const one_layer = offers_header + "A,P,10,100,1000,\n"

const ten_years = "year,loss\n1,\n2,40\n3,1100.50\n4,100\n5,\n6,250\n7,700\n8,20\n9,400\n"
  + "10,150\n10,150\n10,150\n10,150\n"

const low_and_high = offers_header + "Low,Primary,80,50,950,\nHigh,Primary,40,300,2000,\n"

const mixed_years = "year,loss\n1,220\n1,600\n2,\n1,180.10\n1,90\n"

const mixed_offers = """
  drops_down,offer,yearly_deductible,layer,premium,deductible,deductible_cap,limit,yearly_cap
  Yes,Tower,40.25,Umbrella,15,250,,300,400
  ,No insurance,,,,,,,
  YES,Tower,0,Primary,45,50,75.50,150,200
  """

// Ways to run the command

fn with_tables(years: Str, offers: Str, scene: fn()) {
  scenarios.run(main, autostart: false, files: [("years", years), ("offers", offers)], scene)
}

fn with_tool(scene: fn()) { with_tables(years_csv, offers_csv, scene) }

// Saves the chart, with no complaint, and passes it to `check`.
fn with_chart(years: Str, offers: Str, options: Str, check: fn(Str)) {
  with_tables(years, offers, () => {
    expect run_command("years offers {options} -o chart.svg") == CommandResult {}
    check(read_file("chart.svg") else panic("the chart was saved"))
  })
}

fn expect_printed(years: Str, offers: Str, options: Str, stdout: Str) {
  with_tables(years, offers, () => {
    expect run_command("years offers {options}") == CommandResult { stdout }
  })
}

fn expect_ledger(years: Str, offers: Str, ledger: Str) {
  expect_printed(years, offers, "--csv", ledger)
}

fn expect_costs(years: Str, offers: Str, list: Str, rows: Str) {
  expect_printed(years, offers, "--at {list} --csv", "one_in,offer,cost_with_premiums\n{rows}\n")
}

fn expect_only_sentence(years: Str, offers: Str, one_in: Int, sentence: Str) {
  with_chart(years, offers, "--at {one_in}", chart => {
    texts = panels_of(chart)[0].all("text").map(text => text.text)
    expect texts.filter(text => text.contains("cheaper")) == [sentence]
  })
}

fn refusal(exit_code: Int, message: Str) -> CommandResult {
  CommandResult { exit_code, stderr: "whopays: {message}\n" }
}

// Expects the same refusal of the chart and of the table. Nothing is printed or saved, and any
// earlier output is left alone.
fn expect_refused(years: Str, offers: Str, message: Str, exit_code: Int = 1, options: Str = "") {
  with_tables(years, offers, () => {
    write_file("old", "earlier")
    for output in ["", "--csv", "-o new", "--csv -o new", "-o old", "--csv -o old"] {
      expect run_command("years offers {options} {output}") == refusal(exit_code, message)
    }

    expect read_file("new") is none and read_file("old") == "earlier"
  })
}

// The ledger

// Worked out by hand. The primary layer pays 90 of the first loss, and has 30 left for the second.
const ledger_csv = """
  year,one_in,losses,offer,cost_with_premiums,payer,part,pays
  calm,1.00,0.00,Tower,25.50,client,deductibles,0.00
  calm,1.00,0.00,Tower,25.50,client,cap spent,0.00
  calm,1.00,0.00,Tower,25.50,client,uninsured,0.00
  calm,1.00,0.00,Tower,25.50,insurer,Primary,0.00
  calm,1.00,0.00,Tower,25.50,insurer,Excess,0.00
  storm,2.00,800.01,Tower,205.51,client,deductibles,20.00
  storm,2.00,800.01,Tower,205.51,client,cap spent,60.00
  storm,2.00,800.01,Tower,205.51,client,uninsured,100.01
  storm,2.00,800.01,Tower,205.51,insurer,Primary,120.00
  storm,2.00,800.01,Tower,205.51,insurer,Excess,500.00

  """

test "the ledger is printed or saved" with scenarios {
  with_tool(() => {
    expect run_command("years offers --csv") == CommandResult { stdout: ledger_csv }
    expect run_command("years offers --csv -o out") == CommandResult {}
    expect read_file("out") == ledger_csv
  })
}

test "an umbrella that drops down pays once the primary is spent" with scenarios {
  years = "year,loss\n1,600\n1,600\n1,600\n2,300\n"
  offers = """
    offer,layer,premium,deductible,limit,yearly_cap,drops_down
    Drops,Primary,50,100,900,800,
    Drops,Umbrella,20,1000,5000,5000,yes
    Stays,Primary,50,100,900,800,
    Stays,Umbrella,20,1000,5000,5000,no
    """
  ledger = """
    year,one_in,losses,offer,cost_with_premiums,payer,part,pays
    2,1.00,300.00,Drops,170.00,client,deductibles,100.00
    2,1.00,300.00,Drops,170.00,client,cap spent,0.00
    2,1.00,300.00,Drops,170.00,client,uninsured,0.00
    2,1.00,300.00,Drops,170.00,insurer,Primary,200.00
    2,1.00,300.00,Drops,170.00,insurer,Umbrella,0.00
    2,1.00,300.00,Stays,170.00,client,deductibles,100.00
    2,1.00,300.00,Stays,170.00,client,cap spent,0.00
    2,1.00,300.00,Stays,170.00,client,uninsured,0.00
    2,1.00,300.00,Stays,170.00,insurer,Primary,200.00
    2,1.00,300.00,Stays,170.00,insurer,Umbrella,0.00
    1,2.00,1800.00,Drops,370.00,client,deductibles,300.00
    1,2.00,1800.00,Drops,370.00,client,cap spent,0.00
    1,2.00,1800.00,Drops,370.00,client,uninsured,0.00
    1,2.00,1800.00,Drops,370.00,insurer,Primary,800.00
    1,2.00,1800.00,Drops,370.00,insurer,Umbrella,700.00
    1,2.00,1800.00,Stays,1070.00,client,deductibles,300.00
    1,2.00,1800.00,Stays,1070.00,client,cap spent,700.00
    1,2.00,1800.00,Stays,1070.00,client,uninsured,0.00
    1,2.00,1800.00,Stays,1070.00,insurer,Primary,800.00
    1,2.00,1800.00,Stays,1070.00,insurer,Umbrella,0.00

    """
  expect_ledger(years, offers, ledger)
}

test "a shortfall passes a layer that stays, and the order of a year's rows matters"
    with scenarios {
  years = "year,loss\n1,100\n2,400\n1,400\n2,100\n"
  offers = """
    offer,layer,premium,deductible,limit,yearly_cap,drops_down
    Two,Primary,10,0,100,100,
    Two,Excess,5,100,200,,yes
    Three,Primary,10,0,100,100,
    Three,First,5,100,200,,no
    Three,Second,2,300,150,,yes
    """
  ledger = """
    year,one_in,losses,offer,cost_with_premiums,payer,part,pays
    1,1.00,500.00,Two,215.00,client,deductibles,0.00
    1,1.00,500.00,Two,215.00,client,cap spent,100.00
    1,1.00,500.00,Two,215.00,client,uninsured,100.00
    1,1.00,500.00,Two,215.00,insurer,Primary,100.00
    1,1.00,500.00,Two,215.00,insurer,Excess,200.00
    1,1.00,500.00,Three,67.00,client,deductibles,0.00
    1,1.00,500.00,Three,67.00,client,cap spent,50.00
    1,1.00,500.00,Three,67.00,client,uninsured,0.00
    1,1.00,500.00,Three,67.00,insurer,Primary,100.00
    1,1.00,500.00,Three,67.00,insurer,First,200.00
    1,1.00,500.00,Three,67.00,insurer,Second,150.00
    2,2.00,500.00,Two,115.00,client,deductibles,0.00
    2,2.00,500.00,Two,115.00,client,cap spent,0.00
    2,2.00,500.00,Two,115.00,client,uninsured,100.00
    2,2.00,500.00,Two,115.00,insurer,Primary,100.00
    2,2.00,500.00,Two,115.00,insurer,Excess,300.00
    2,2.00,500.00,Three,17.00,client,deductibles,0.00
    2,2.00,500.00,Three,17.00,client,cap spent,0.00
    2,2.00,500.00,Three,17.00,client,uninsured,0.00
    2,2.00,500.00,Three,17.00,insurer,Primary,100.00
    2,2.00,500.00,Three,17.00,insurer,First,200.00
    2,2.00,500.00,Three,17.00,insurer,Second,200.00

    """
  expect_ledger(years, offers, ledger)
}

test "the client pays a yearly deductible before its layer pays anything" with scenarios {
  years = "year,loss\n1,100\n2,100\n2,100\n2,150\n"
  offers = """
    offer,layer,premium,deductible,limit,yearly_cap,yearly_deductible,drops_down
    A,Primary,30,10,90,100,120,
    A,Excess,10,100,100,,,yes
    """
  ledger = """
    year,one_in,losses,offer,cost_with_premiums,payer,part,pays
    1,1.00,100.00,A,140.00,client,deductibles,100.00
    1,1.00,100.00,A,140.00,client,cap spent,0.00
    1,1.00,100.00,A,140.00,client,uninsured,0.00
    1,1.00,100.00,A,140.00,insurer,Primary,0.00
    1,1.00,100.00,A,140.00,insurer,Excess,0.00
    2,2.00,350.00,A,190.00,client,deductibles,150.00
    2,2.00,350.00,A,190.00,client,cap spent,0.00
    2,2.00,350.00,A,190.00,client,uninsured,0.00
    2,2.00,350.00,A,190.00,insurer,Primary,100.00
    2,2.00,350.00,A,190.00,insurer,Excess,100.00

    """
  expect_ledger(years, offers, ledger)
}

test "the client pays no more of the deductible than its cap" with scenarios {
  years = "year,loss\n1,60\n1,300\n1,700\n2,500\n2,500\n2,500\n"
  offers = """
    offer,layer,premium,deductible,limit,yearly_cap,deductible_cap
    A,Primary,80,100,400,1000,150
    """
  ledger = """
    year,one_in,losses,offer,cost_with_premiums,payer,part,pays
    1,1.00,1060.00,A,430.00,client,deductibles,150.00
    1,1.00,1060.00,A,430.00,client,cap spent,0.00
    1,1.00,1060.00,A,430.00,client,uninsured,200.00
    1,1.00,1060.00,A,430.00,insurer,Primary,710.00
    2,2.00,1500.00,A,580.00,client,deductibles,150.00
    2,2.00,1500.00,A,580.00,client,cap spent,350.00
    2,2.00,1500.00,A,580.00,client,uninsured,0.00
    2,2.00,1500.00,A,580.00,insurer,Primary,1000.00

    """
  expect_ledger(years, offers, ledger)
}

test "the terms work together, in any order of rows and columns" with scenarios {
  ledger = """
    year,one_in,losses,offer,cost_with_premiums,payer,part,pays
    2,1.00,0.00,Tower,60.00,client,deductibles,0.00
    2,1.00,0.00,Tower,60.00,client,cap spent,0.00
    2,1.00,0.00,Tower,60.00,client,uninsured,0.00
    2,1.00,0.00,Tower,60.00,insurer,Primary,0.00
    2,1.00,0.00,Tower,60.00,insurer,Umbrella,0.00
    2,1.00,0.00,No insurance,0.00,client,deductibles,0.00
    2,1.00,0.00,No insurance,0.00,client,cap spent,0.00
    2,1.00,0.00,No insurance,0.00,client,uninsured,0.00
    1,2.00,1090.10,Tower,550.10,client,deductibles,185.75
    1,2.00,1090.10,Tower,550.10,client,cap spent,254.35
    1,2.00,1090.10,Tower,550.10,client,uninsured,50.00
    1,2.00,1090.10,Tower,550.10,insurer,Primary,200.00
    1,2.00,1090.10,Tower,550.10,insurer,Umbrella,400.00
    1,2.00,1090.10,No insurance,1090.10,client,deductibles,0.00
    1,2.00,1090.10,No insurance,1090.10,client,cap spent,0.00
    1,2.00,1090.10,No insurance,1090.10,client,uninsured,1090.10

    """
  expect_ledger(mixed_years, mixed_offers, ledger)
}

// The chart

test "the chart has its title, its currency and the worst year's figures" with scenarios {
  with_tool(() => {
    chart = run_command("years offers --title Bakery --currency €").stdout
    expect chart.starts_with("<svg ")
    for text in [
      "Bakery",
      "Who pays with Tower",
      "Worst year (storm)",
      "€800.01",
      "€100.01",
      "1 in 2",
    ] {
      expect chart.contains(">{text}</text>")
    }
  })
}

test "the chart states the terms that take effect, each under its own layer" with scenarios {
  with_chart(mixed_years, mixed_offers, "", chart => {
    (umbrella, some(primary)) = chart.cut_text(">Primary<") else panic("Primary is in the legend")
    expect umbrella.contains(">Drops down:") and not primary.contains("Drops down")
    expect umbrella.contains(">Yearly deductible of $40.25:") and not primary.contains("Yearly ded")
    expect primary.contains(">Deductible cap of $75.50:")
      and not umbrella.contains("Deductible cap")
  })
}

test "terms that change nothing leave the chart as it is without them" with scenarios {
  with_tool(() => {
    write_file(
      "idle",
      """
        offer,layer,premium,deductible,limit,yearly_cap,drops_down,deductible_cap,yearly_deductible
        Tower,Primary,20,10,90,120,yes,,0
        Tower,Excess,5.50,100,500,,no,,0
        """,
    )
    expect run_command("years idle") == run_command("years offers")
  })
}

// The first years have a loss each, and the rest have none.
fn quiet_after(losses: [Int], year_count: Int) -> Text {
  var years = "year,loss\n"
  for at in 0..year_count {
    years.add("{at + 1},{losses.get(at).map(loss => "{loss}") else ""}\n")
  }

  years
}

test "a sentence doesn't give costs at a rarity that was rounded down" with scenarios {
  expect_only_sentence(
    quiet_after(List.filled(3, 1_000_000), 500),
    offers_header + "Bare,,,,,\nCovered,All,500,0,,\n",
    166,
    "Just past 1 in 166, Covered becomes cheaper than Bare: $500 against $1,000,000.",
  )
}

test "crossovers are counted even if their rarities are written alike" with scenarios {
  expect_only_sentence(
    quiet_after(List.filled(109, 3_000_000) + [1_000_000], 1100),
    offers_header + "High,X,100,1000000,,\nLow,P,500,0,1000000,\n",
    10,
    "From 1 in 10, the lead changes 2 times. "
      + "Just past 1 in 10, High becomes cheaper than Low: $1,000,100 against $2,000,500.",
  )
}

// Costs at chosen rarities

test "--at with --csv gives each offer's cost at each rarity" with scenarios {
  rows = """
    2,Low,130.00
    2,High,290.00
    5,Low,230.50
    5,High,340.00
    10,Low,280.00
    10,High,640.00
    """
  expect_costs(ten_years, low_and_high, "2,5,10", rows)
}

test "the costs go from ordinary to rare, whatever the order of the list" with scenarios {
  years = "year,loss\n1,500\n2,\n3,90.25\n3,10\n4,1300\n5,60\n6,220\n7,700\n7,700\n"
  offers = """
    offer,layer,premium,deductible,limit,yearly_cap,deductible_cap,drops_down
    "Tower, as quoted",Primary,50,100,400,500,150,
    "Tower, as quoted",Umbrella,20,500,600,2000,,yes
    No insurance,,,,,,,
    """
  rows = """
    1,"Tower, as quoted",70.00
    1,No insurance,0.00
    2,"Tower, as quoted",170.00
    2,No insurance,220.00
    3,"Tower, as quoted",170.25
    3,No insurance,500.00
    6,"Tower, as quoted",220.00
    6,No insurance,1300.00
    7,"Tower, as quoted",370.00
    7,No insurance,1400.00
    """
  expect_costs(years, offers, "6,1,3,7,2", rows)
}

test "1 in 1,000 of 1,001 years is the second costliest, and has no comma" with scenarios {
  // The losses are 1 to 1,000, out of order, and the last year has none.
  var years = "year,loss\n"
  for at in 0..1000 { years.add("{at + 1},{10 * (at % 100 + 1) - at / 100}\n") }
  years.add("1001,\n")
  rows = """
    100,Cover,102.50
    100,Bare,990.00
    1000,Cover,111.50
    1000,Bare,999.00
    1001,Cover,112.50
    1001,Bare,1000.00
    """
  offers = offers_header + "Cover,Primary,12.50,0,900,\nBare,,,,,\n"
  expect_costs(years, offers, "1000,100,1001", rows)
}

test "the largest losses and premiums give costs to the cent" with scenarios {
  years = "year,loss\n1,999999999999999.99\n2,0.01\n1,0.01\n"
  offers = offers_header + "Dear,P,1000000000000000,999999999999999.98,,\n=1+1,,,,,\n"
  rows = """
    1,Dear,1000000000000000.01
    "1","'=1+1","0.01"
    2,Dear,1999999999999999.99
    "2","'=1+1","1000000000000000.00"
    """
  expect_costs(years, offers, "2,1", rows)
}

test "a name in the costs isn't run as a formula either" with scenarios {
  expect_costs(years_csv, offers_header + "=1+1,,,,,\n", "2", `"2","'=1+1","800.01"`)
}

test "--at puts each offer's costs in its legend" with scenarios {
  with_chart(ten_years, low_and_high, "--at 10,4", chart => {
    panel = panels_of(chart)[0]
    rows = panel.all("text").filter_map(label => {
      if label.text is "Low" | "High" { return some(label.text) }
      if not label.text.starts_with("Cost at") { return none }
      some("{label.text}: {panel.figure_beside(label)}")
    })

    expect rows == [
      "Low",
      "Cost at 1 in 4: 130.00",
      "Cost at 1 in 10: 280.00",
      "High",
      "Cost at 1 in 4: 340.00",
      "Cost at 1 in 10: 640.00",
    ]
  })
}

test "a list of rarities in any other form is a wrong option" with scenarios {
  list = each("2,05", "2.5", "5,2,5", "1,2,3,4,5,6,7,8,9", "-5", "''", "99999999999999999999")
  message = "--at has to be one to eight different whole numbers, as in 10,100,250. Each is "
    + "from 1 to the number of years, in digits alone, with no 0 in front (see --help)"
  expect_refused(ten_years, low_and_high, message, exit_code: 2, options: "--at {list}")
}

test "no cost is made up for a rarity that the years can't support" with scenarios {
  list = each("11", "2,11,10")
  message = "--at asks for 1 in 11, but 10 years can show nothing rarer than 1 in 10"
  expect_refused(ten_years, low_and_high, message, exit_code: 2, options: "--at {list}")
}

test "a year without losses counts toward the rarest that can be chosen" with scenarios {
  message = "--at asks for 1 in 4, but 3 years can show nothing rarer than 1 in 3"
  expect_refused(three_years, one_layer, message, exit_code: 2, options: "--at 2,4")
}

test "the help shows --at" with scenarios {
  with_tool(() => {
    expect run_command("--help").stdout.contains("--at 10,100,250")
  })
}

// Tables that are read, with or without a warning

test "a spreadsheet's export is read, however its names are spelled" with scenarios {
  years = "\u{feff}Cause, Loss ,Year,\r\n\"fire, small\",300,Storm B,\r\n,,,\r\n"
    + "flood,100,Storm A,\r\n,,Calm,\r\nhail,200,STORM  A,\r\n"
  offers = """
    Offer,Layer,Premium,Deductible,Limit,Yearly Cap
    Big Co,Top,2.50,150,100,
    BIG  CO,Base,10,20,130,160
    """
  ledger = """
    year,one_in,losses,offer,cost_with_premiums,payer,part,pays
    Calm,1.00,0.00,Big Co,12.50,client,deductibles,0.00
    Calm,1.00,0.00,Big Co,12.50,client,cap spent,0.00
    Calm,1.00,0.00,Big Co,12.50,client,uninsured,0.00
    Calm,1.00,0.00,Big Co,12.50,insurer,Base,0.00
    Calm,1.00,0.00,Big Co,12.50,insurer,Top,0.00
    Storm B,1.50,300.00,Big Co,82.50,client,deductibles,20.00
    Storm B,1.50,300.00,Big Co,82.50,client,cap spent,0.00
    Storm B,1.50,300.00,Big Co,82.50,client,uninsured,50.00
    Storm B,1.50,300.00,Big Co,82.50,insurer,Base,130.00
    Storm B,1.50,300.00,Big Co,82.50,insurer,Top,100.00
    Storm A,3.00,300.00,Big Co,102.50,client,deductibles,40.00
    Storm A,3.00,300.00,Big Co,102.50,client,cap spent,50.00
    Storm A,3.00,300.00,Big Co,102.50,client,uninsured,0.00
    Storm A,3.00,300.00,Big Co,102.50,insurer,Base,160.00
    Storm A,3.00,300.00,Big Co,102.50,insurer,Top,50.00

    """
  expect_ledger(years, offers, ledger)
}

test "other columns, other totals, other zeros and mixed years are still read" with scenarios {
  years = """
    year,loss,exchange_rate,total_paid
    1,0,1.1,0
    Storm,900,1.2,900
    2,200,1.1,200
    Storm,300,1.2,300
    """
  ledger = """
    year,one_in,losses,offer,cost_with_premiums,payer,part,pays
    1,1.00,0.00,Total Cover,0.00,client,deductibles,0.00
    1,1.00,0.00,Total Cover,0.00,client,cap spent,0.00
    1,1.00,0.00,Total Cover,0.00,client,uninsured,0.00
    1,1.00,0.00,Total Cover,0.00,insurer,Total,0.00
    2,1.50,200.00,Total Cover,0.00,client,deductibles,0.00
    2,1.50,200.00,Total Cover,0.00,client,cap spent,0.00
    2,1.50,200.00,Total Cover,0.00,client,uninsured,0.00
    2,1.50,200.00,Total Cover,0.00,insurer,Total,200.00
    Storm,3.00,1200.00,Total Cover,500.00,client,deductibles,0.00
    Storm,3.00,1200.00,Total Cover,500.00,client,cap spent,100.00
    Storm,3.00,1200.00,Total Cover,500.00,client,uninsured,400.00
    Storm,3.00,1200.00,Total Cover,500.00,insurer,Total,700.00

    """
  expect_ledger(years, offers_header + "Total Cover,Total,0,0,500,700\n", ledger)
}

test "simulations whose years have their own names are read" with scenarios {
  years = """
    sim,year,loss,event_id,run_date
    1,1-1,200,7,May
    01,1-1,60,8,June
    ,1-1,,,
    1,1-2,,,
    2,2-1,+1250.50,9,June
    """
  expect_costs(years, one_layer, "1,2,3", "1,A,10.00\n2,A,170.00\n3,A,260.50")
}

test "skipped years get a warning, and don't stretch the axis" with scenarios {
  with_tool(() => {
    write_file("gaps", "year,loss\n1,5\n100,7\n")
    run = run_command("gaps offers")
    expect run.exit_code == 0
    expect run.stderr.starts_with("whopays: warning: year 2 isn't listed, so it isn't counted.")
    expect run.stdout.contains(">1 in 2</text>") and not run.stdout.contains("1 in 100")
  })
}

test "neither a named year nor an exponent silences the warning" with scenarios {
  years = "year,loss\n99998,20\n1e+05,70\nStress,1500\n100000,90\n100001,\n"
  with_tables(years, one_layer, () => {
    expect run_command("years offers --at 1,2,4 --csv") == CommandResult {
      stdout: "one_in,offer,cost_with_premiums\n1,A,10.00\n2,A,170.00\n4,A,510.00\n",
      stderr: "whopays: warning: year 99999 isn't listed, so it isn't counted. "
        + "A year without losses needs a row with an empty loss.\n",
    }
  })
}

// Tables that are refused

test "a table with a mistake is named, and the last output is left alone" with scenarios {
  with_tool(() => {
    write_file("out", "earlier")
    write_file("bad", "year,loss\n,1\n")
    expect run_command("bad offers -o out") == refusal(1, "bad: line 2: the year has no name")
    expect run_command("years bad -o out")
      == refusal(1, "bad: the first line has to name the column 'offer'")
    expect read_file("out") == "earlier"
  })
}

test "a row of totals isn't drawn as a year" with scenarios {
  advice = "looks like a row of totals. Remove the row, or rename it if it's a real year"
  expect_refused(
    "year,loss\n1,200\n2,\n3,900\nTotal,1100\n",
    one_layer,
    "years: line 5: 'Total' {advice}",
  )
  expect_refused(
    "year,loss\n2021/22,100\n2021/22,50\n2021/22 SUBTOTAL,150\n2022/23,300\n",
    one_layer,
    "years: line 4: '2021/22 SUBTOTAL' {advice}",
  )
}

test "years with probabilities aren't drawn as equally likely" with scenarios {
  advice =
    "looks like a weight, but the years must be equally likely. If they are, remove the column"
  expect_refused(
    "year,loss,probability\n1,200,0.9\n2,5000,0.1\n",
    one_layer,
    "years: the column 'probability' {advice}",
  )
  expect_refused(
    "Return Period,year,loss\n2,1,200\n2,2,5000\n",
    one_layer,
    "years: the column 'return_period' {advice}",
  )
}

test "years that restart in each simulation aren't added together" with scenarios {
  expect_refused(
    "Trial ID,year,loss\n1,1,200\n1,2,\n2,01,900\n2,2,50\n",
    one_layer,
    "years: line 4: year '01' has '2' in the column 'trial_id', but had '1' before. "
      + "Give each simulation's years their own names",
  )
}

test "a plus sign doesn't let a thousands mark through" with scenarios {
  expect_refused(
    "year,loss\n1,+12.500\n2,\n",
    one_layer,
    "years: line 2: the loss '+12.500' could mean 12500 or 12.50, so write one of those",
  )

  advice = "looks like one amount in two columns. Write amounts without commas"
  expect_refused("year,loss,note\n1,+12,000\n", one_layer, "years: line 2: '+12,000' {advice}")
  expect_refused(
    "year,loss\n1,200\n2,\n",
    offers_header + "A,P,+12,000,100,1000\n",
    "offers: line 2: '+12,000' {advice}",
  )
}

test "a 0 that meant unlimited isn't drawn as a layer that pays nothing" with scenarios {
  years = "year,loss\n1,200\n2,5000\n"
  advice = "would make the layer pay nothing. Leave the cell empty for unlimited"
  expect_refused(
    years,
    offers_header + "A,P,10,100,1000,0\n",
    "offers: line 2: the yearly_cap '0' {advice}",
  )
  expect_refused(
    years,
    one_layer + "A,X,5,1100,0.00,\n",
    "offers: line 3: the limit '0.00' {advice}",
  )
}

test "a limit of 000 is refused both as thousands and as a zero" with scenarios {
  expect_refused(
    three_years,
    offers_header + "A,P,10,100,000,\n",
    "offers: line 2: '100,000' looks like one amount in two columns. Write amounts without "
      + "commas. If it's two amounts, the limit '000' would make the layer pay nothing. "
      + "Leave the cell empty for unlimited",
  )
}

test "an answer under drops_down that isn't yes or no is refused" with scenarios {
  expect_refused(
    "year,loss\n1,200\n2,\n",
    header_with("drops_down") + "A,Primary,10,100,900,900,\nA,Excess,5,1000,5000,,maybe\n",
    "offers: line 3: 'maybe' under drops_down has to be yes or no",
  )
}

test "a 000 under drops_down is refused under that name, and not as thousands" with scenarios {
  expect_refused(
    three_years,
    header_with("drops_down") + "A,P,10,100,900,900,000\n",
    "offers: line 2: '000' under drops_down has to be yes or no",
  )
}

test "an offer isn't drawn without a term that can't be applied" with scenarios {
  expect_refused(
    three_years,
    header_with("share") + "A,P,10,100,1000,,50\n",
    "offers: the column 'share' isn't a term that can be applied",
  )
}

test "layers that overlap by a cent are refused" with scenarios {
  expect_refused(
    three_years,
    offers_header + "A,Excess,5,1099.99,5000,\nA,Primary,10,100,1000,\n",
    "offers: in the offer 'A', 'Excess' overlaps 'Primary'. A layer's deductible has to be at "
      + "least the deductible plus the limit of the one below",
  )
}

test "a deductible cap above the lowest layer is refused" with scenarios {
  expect_refused(
    "year,loss\n1,200\n2,\n",
    header_with("deductible_cap") + "A,Excess,5,1000,5000,,300\nA,Primary,10,100,900,,\n",
    "offers: in the offer 'A', 'Excess' has a deductible_cap, which only the lowest layer, 'Primary', may have",
  )
}

// Files and output

test "files that can't be used" with scenarios {
  with_tool(() => {
    expect run_command("gone offers") == refusal(2, "gone: no such file or folder")
    expect run_command("years offers -o {each("years", "./offers")}")
      == refusal(2, "--out is one of the inputs")
    expect run_command("years offers -o gone/out").exit_code == 3
    expect run_command("years").exit_code == 2
  })
}

test "the ledger isn't saved over an input" with scenarios {
  with_tables(three_years, one_layer, () => {
    expect run_command("years offers --csv -o ./offers") == refusal(2, "--out is one of the inputs")
    expect read_file("offers") == one_layer
  })
}

test "whatever fails, the saved file is whole or isn't there" with scenarios {
  with_tool(() => check_all_or_nothing("years offers -o out"))
}

test "a reader that goes away ends the tool with 141" with scenarios {
  with_tool(() => {
    process = start_command("years offers")
    process.close_output()
    expect process.wait_for_exit(1m) == 141
  })
}
