import browser
import icons { Icon }
import ../rules/books { ClosingStatement }
import ../rules/statement_csv

pub view CsvButton(statement: ClosingStatement) {
  <button on.click={download(statement)}><Icon name={icons.download}/>"Download CSV"</button>
}

fn download(statement: ClosingStatement) {
  period = statement.shares.period
  text = statement_csv.write(statement)
  Files.download(File([text], "payouts-{period.first}-to-{period.last}.csv"))
}
