// A model of what demo/tenancy.py draws. In its output, ^ stands for Esc.

// The record's layout. Rows and columns are counted from 1, as a terminal's controls count them.
table Field | label: Str    | row: Int | label_column: Int | column: Int | width: Int {
  number    | "Request no:" | 2        | 1                 | 13          | 10
  tenant    | "Tenant:"     | 3        | 1                 | 13          | 30
  phone     | "Phone:"      | 3        | 44                | 51          | 16
  block     | "Block:"      | 4        | 1                 | 13          | 20
  floor     | "Floor:"      | 4        | 34                | 41          | 4
  apartment | "Apartment:"  | 4        | 46                | 57          | 5
  details   | "Details:"    | 5        | 1                 | 13          | 60
}

pub const to_prompt = "^[9;10H"

// Draws everything but the values.
pub const labels = "^[HREPAIR REQUEST"
  + Field.all.map(field => "^[{field.row};{field.label_column}H{field.label}").join("")
  + "^[9HCommand:"

// Sends the control at the start of each value. In it, AREA stands for the rectangle of the value's
// first row, and WIDTH for its width.
pub fn at_each_value(control: Str) -> Text {
  var output = ""
  for field in Field.all {
    start = "{field.row};{field.column}"
    area = "{start};{field.row};{field.column + field.width - 1}"
    output.add("^[{start}H" + control.replace("AREA", area).replace("WIDTH", "{field.width}"))
  }

  output
}

pub data Request {
  number: Text = "R-1",
  tenant: Text = "Ann Lee",
  phone: Text = "020 7946 0112",
  block: Text = "Alder House",
  floor: Text = "3",
  apartment: Text = "12",
  details: List<Text> = ["Tap drips."],
}

fn Request.rows_of(self, field: Field) -> List<Text> {
  match field {
    :number => [@number]
    :tenant => [@tenant]
    :phone => [@phone]
    :block => [@block]
    :floor => [@floor]
    :apartment => [@apartment]
    :details => @details
  }
}

// Draws the values with no padding, and leaves the cursor at the prompt.
pub fn Request.values(self) -> Text {
  var output = ""
  for field in Field.all {
    for down, text in @rows_of(field) { output.add("^[{field.row + down};{field.column}H{text}") }
  }

  output + to_prompt
}

pub fn Request.screen(self) -> Text { "^[H^[J{labels}{@values()}" }

// The form refuses this one's Work.
pub const pounds = Request { details: ["Tap £5"] }

// It refuses this one's Contact and Tel.
pub const lukasz = Request { tenant: "Łukasz José", phone: "+44 20 7946 0112" }
