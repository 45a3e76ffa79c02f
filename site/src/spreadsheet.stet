// The group's results as a file to download.
import csv
import ../../share/plan { Plan }
import ./results { Outcome }

// A spreadsheet with a row for each plot of each layout, for a lesson on analysis.
pub fn plot_sheet(plan: Plan, outcomes: [Outcome]) -> Text {
  var sheet = csv.Writer.for_people(',', [:words, :general, :general, :words])
  sheet.write_row([
    "Trainee", "Row", "Column", "Variety", "True yield", "Soil bonus", "Yield", "Block",
  ])
  for outcome in outcomes {
    harvest = outcome.harvest
    for plot, variety in harvest.layout.plots {
      sheet.write_row([
        outcome.trainee.name,
        "{plan.grid.row_of(plot) + 1}",
        "{plan.grid.column_of(plot) + 1}",
        plan.varieties[variety],
        "{harvest.figures.true_yields[variety]}",
        "{harvest.figures.soil[plot]}",
        "{harvest.plot_yield(plot)}",
        outcome.entry.blocks.get(plot).map(block => "{block}") else "",
      ])
    }
  }

  "\u{feff}{sheet.take_text()}"  // Excel needs this mark to read the file as UTF-8.
}
