// The command, which is the only part that touches files.
import cli
import io
import system
import ./chart/page
import ./choice { Choice }
import ./comparison { Comparison }
import ./input/csv_table { Mistake }
import ./input/offer_table { read_offers }
import ./input/year_table { read_years }
import ./ledger
import ./years { first_skipped_number }

// Shows who pays in ordinary and in rare years, under competing offers of insurance.
data Options {
  years: cli.File,  // CSV with the columns year and loss
  // CSV with the columns offer, layer, premium, deductible, limit and yearly_cap, and any of
  // drops_down, deductible_cap and yearly_deductible
  offers: cli.File,
  out: cli.File?,  // save to this file instead of printing
  title: Text = "Who pays in bad years",  // the chart's title
  currency: Text = "$",  // what the chart puts before each amount
  csv: Bool,  // write every year's figures as CSV, in place of the SVG chart
  // give each offer's cost at 1 in each of these, as in --at 10,100,250. With --csv, write just
  // those costs
  at: Choice?,
}

Options is cli.Cli {
  years as "YEARS",
  offers as "OFFERS",
  out as "-o --out FILE",
  title as "--title TEXT",
  currency as "--currency SIGN",
  at as "--at RARITIES"
}

data Failure { exit_code: u8, message: Text }

const bad_table: u8 = 1
const cannot_start: u8 = 2
const output_lost: u8 = 3

fn read_table<T: Owned>(file: cli.File, parse: fn(Str) -> T fails Mistake) -> T {
  text = io.read_text(file.path()) catch e {
    fail Failure { exit_code: cannot_start, message: e.unquoted() }
  }

  parse(text) catch e {
    fail Failure { exit_code: bad_table, message: "{file.text()}: {e.message}" }
  }
}

fn refuse_to_overwrite_input(out: cli.File, options: Options) {
  for table in [options.years, options.offers] {
    is_same = io.is_same_file(out.path(), table.path()) catch e {
      fail Failure { exit_code: cannot_start, message: e.unquoted() }
    }

    if is_same {
      fail Failure { exit_code: cannot_start, message: "--out is one of the inputs" }
    }
  }
}

// No line stands beyond 1 in the number of years, so there's no cost there to give.
fn refuse_rarities_beyond(year_count: Int, one_ins: [Int]) {
  claim fails == one_ins.any(one_in => one_in > year_count)

  if one_ins.first_where(one_in => one_in > year_count) is some(one_in) {
    message = "--at asks for 1 in {one_in.with_commas()}, but "
      + "{year_count.with_noun("year", "years")} can show nothing rarer than "
      + "1 in {year_count.with_commas()}"
    fail Failure { exit_code: cannot_start, message }
  }
}

fn run(options: Options) {
  if options.out is some(out) { refuse_to_overwrite_input(out, options) }
  years = read_table(options.years, text => read_years(text))
  offers = read_table(options.offers, text => read_offers(text))
  if first_skipped_number(years) is some(number) {
    io.print_error(
      "whopays: warning: year {number} isn't listed, so it isn't counted. "
        + "A year without losses needs a row with an empty loss."
    )
  }

  one_ins = options.at?.one_ins else []
  refuse_rarities_beyond(years.size, one_ins)
  comparison = Comparison(years, offers)

  io.save_or_print(options.out?.path(), add => {
    if options.csv and options.at is not none {
      add(ledger.costs_at(comparison, one_ins))
    } else if options.csv {
      ledger.write(comparison, add)
    } else {
      add(page.svg(comparison, options.title, options.currency, one_ins))
    }
  }) catch e {
    fail Failure { exit_code: output_lost, message: "the output wasn't written: {e.unquoted()}" }
  }
}

fn main() -> u8 {
  options = cli.read<Options>("whopays") catch e { return cli.report(e) }
  run(options) catch failure {
    return io.report(failure.exit_code, "whopays: {system.unquoted_line(failure.message)}")
  }

  0
}
