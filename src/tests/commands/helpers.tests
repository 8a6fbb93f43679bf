// The samples and helpers that the tests of whole commands share.
import io
import server/scenarios { CommandResult, main_host, run_command, write_file }
import /src/header
import /src/main { with_machine }

// Forty sales, with one huge order and one missing price.
pub fn sales() -> Text {
  lines = List.filled_by(40, row => {
    store = [5, 70_000_000_001, -3][row % 3]
    units = if row == 7 { 5_000_000_001 } else { row }
    price = if row == 9 { "" } else { "{10 + row}.{25 + 50 * (row % 2)}" }
    "{1000 * row * row + row},2027-01-{(1 + row % 28).zero_pad(2)},{store},{units},{price}\n"
  })

  "order,day,store,units,price\n" + lines.join("")
}

pub const sales_report = """
  field  offset  bytes  exceptions  stored as
  order       0      4           0  base 0, step 1
  day         4      1           0  base 2026-09-10, step 1 day
  store       5      1           0  table of 3 values
  units       6      1           1  base 0, step 1
  price       7      1           0  base 0.25, step 0.50

  rows            320 bytes  40 x 8, with 0 of padding
  side table        9 bytes  1 x 9
  code tables      24 bytes
  overhead        514 bytes
  total           867 bytes
  plain layout  2,114 bytes
  saved         1,247 bytes  59.0%

  """

pub fn printed_sales(lines: Str) -> CommandResult {
  CommandResult { stdout: "order,day,store,units,price\n{lines}\n" }
}

pub const labels = [
  "\u{feff}store,barcode,sold,units,price,note",
  `CA_1,007,2027-01-07,3,19.9,"Tea, green"`,
  `"CA_1",7,2027-01-07 08:26:00,NA,19.99,"12"" pizza"`,
  `TX_2,7.0,2027-02-30,"",0.30000000000000004,Crème brûlée`,
  "ca_1, 7,,-0,129.99,9223372036854775808\r\n",
].join("\r\n")

pub const unpacked_labels = """
  store,barcode,sold,units,price,note
  CA_1,007,2027-01-07,3,19.9,"Tea, green"
  CA_1,7,2027-01-07 08:26:00,NA,19.99,"12"" pizza"
  TX_2,7.0,2027-02-30,,0.30000000000000004,Crème brûlée
  ca_1, 7,,-0,129.99,9223372036854775808

  """

pub const odd_name =
  "day,units,price,a=b\n2027-01-07,-999,-999,1\n2027-01-08,,0.25,2\n2027-01-09,5,,3\n"

pub const stores = "store,units\nCA_1,3\nTX_2,NA\nCA_1,\n"

pub fn with_tool(scene: fn()) { with_machine([("sales.csv", sales())], scene) }

// Saves the text as NAME.csv, and packs it as NAME.rows.
pub fn with_packed(name: Str, text: Str, options: Str = "", scene: fn()) {
  with_tool(() => {
    write_file("{name}.csv", text)
    expect run_command("pack -q {options} {name}.csv {name}.rows") == CommandResult {}
    scene()
  })
}

pub fn refusal(message: Str) -> CommandResult {
  CommandResult { exit_code: 1, stderr: "narrow: {message}\n" }
}

pub fn file_names() -> List<Text> { main_host().run_function(() => io.list_names(".")) }

pub fn sections_of(bytes: [u8]) -> header.Sections {
  header.decode(bytes[..header.size_from_prefix(bytes, bytes.size)], bytes.size).sections()
}
