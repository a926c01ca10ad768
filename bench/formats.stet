// The formats that the benchmarks time.

import escaping { Rule }
import /tests/sample_rules { hex_rules, json_rules, rules_of }

// The layers are innermost first. `common` has the reserved bytes that a text is likeliest to hold.
pub data Format { name: Text, layers: List<List<Rule>>, common: Text }

// For real text, the rules are those that an exporter would use.
pub fn for_exports() -> List<Format> {
  formats_of(
    json: json_rules(:full),
    percent: hex_rules("%", byte => not is_safe_in_url(byte), :upper),
    html: rules_of(:html) + [Rule('\'', "&#39;")],
  )
}

// For random letters with `common` bytes among them, plainer rules will do.
pub fn for_letters() -> List<Format> {
  formats_of(json: json_rules(:all_controls), percent: rules_of(:percent), html: rules_of(:html))
}

fn formats_of(json: List<Rule>, percent: List<Rule>, html: List<Rule>) -> List<Format> {
  csv = rules_of(:csv)
  [
    Format { name: "csv", layers: [csv], common: `"` },
    Format { name: "json", layers: [json], common: "\"\\\n" },
    Format { name: "percent", layers: [percent], common: " /,=é" },
    Format { name: "html", layers: [html], common: `<>&"` },
    Format { name: "csv+json", layers: [csv, json], common: "\"\\\n" },
    Format { name: "csv+json+percent", layers: [csv, json, percent], common: "\"\n /" },
  ]
}

fn is_safe_in_url(byte: u8) -> Bool { byte.is_letter() or byte.is_digit() or "-._~".has(byte) }
