// Tries what must hold of a private copy on each line and each tag of the full sample.
import ./drops { Tag }
import ./helpers { classified, declaring, unmarked_sample }
import ./outline { Id }
import ./plain_rows { is_part_of, paths_in, private_paths, rows_of }

fn is_place_in_family(path: Str) -> Bool {
  [record, link] = path.lines() else return false
  (tag_of(record), tag_of(link)) is ("INDI", "FAMS" | "FAMC") | ("FAM", "HUSB" | "WIFE" | "CHIL")
}

fn is_added_name(path: Str) -> Bool { path.ends_with("INDI\n1 NAME Private") }

fn tag_of(line: Str) -> Text { rows_of(line)[0].tag }

test "whichever line of a full sample is marked, what must hold of a private copy does" {
  rows = rows_of(unmarked_sample().replace("1 SCHMA", declaring([("_RULE", "RESN")])))
  for at, row in rows {
    if row.tag is "CONT" | "TRLR" { continue }

    // A structure can have only one RESN, so the mark takes the place of any that it has.
    var lines =
      rows.filter(each => each.parent != at or each.tag != "RESN").map(each => "{each.text}\n")
    conts = rows[at + 1..].find_where(next => next.tag != "CONT") else panic("no TRLR")
    lines.insert(at + 1 + conts, "{row.level + 1} _RULE PRIVACY\n{row.level + 1} _SECRET\n")
    file = lines.join("")
    whole = paths_in(file)
    kept = private_paths(file, 1950, []).filter(path => not is_added_name(path))
    expect not kept.any(path => path.ends_with("_SECRET") or path.ends_with("PRIVACY"))
    expect is_part_of(kept, whole)
    expect kept.filter(is_place_in_family) == whole.filter(is_place_in_family)
  }
}

// These are all the lines that a private copy can't do without, if it needs no declarations.
fn is_needed(path: Str) -> Bool {
  is_place_in_family(path)
    or path is "0 HEAD" | "0 HEAD\n1 GEDC" | "0 HEAD\n1 GEDC\n2 VERS 7.0" | "0 TRLR"
    or (path.lines() is [record] and tag_of(record) is "INDI" | "FAM")
    or is_added_name(path)
}

fn has_tag(path: Str, tag: Str) -> Bool { path.lines().any(line => tag_of(line) == tag) }

test "whichever tag of a full sample is dropped, what must hold of a private copy does" {
  file = unmarked_sample()
  whole = private_paths(file, 1950, [])
  for name in Set.of(rows_of(file).map(row => row.tag)) {
    tag = Tag(name)
    kept = private_paths(file, 1950, [tag])
    expect is_part_of(kept, whole)
    expect kept.filter(is_needed) == whole.filter(is_needed)
    expect kept.filter(path => has_tag(path, tag) and not is_needed(path)) == []
  }
}

test "whichever line of a full sample has a declared tag, dropping SCHMA causes no error" {
  file = unmarked_sample()
  found = classified(file)
  for id: Id, node in found.outline.nodes {
    kind = found.kind(id) else continue
    if kind is :head | :gedc | :gedc_vers | :schma | :tag | :trlr { continue }
    var lines = file.lines().map(line => "{line}\n")
    lines[node.number - 1] = lines[node.number - 1].replace(" {node.line.tag}", " _X")
    declared = lines.join("").replace("1 SCHMA", declaring([("_X", kind.term)]))
    expect private_paths(declared, 1950, ["SCHMA"]).filter(path => not path.contains("SCHMA"))
      == private_paths(declared, 1950, []).filter(path => not path.contains("SCHMA"))
  }
}
