// Proves that the links which the standard spells out are among those that `is_link` counts.
part of links

// The standard's ways to write a link, by tag alone: the record, any event, the line, and its
// target.
table Spelling | record: Str | event: Str? | tag: Str | target: Str | side: Side | role: Role {
  spouse       | "INDI"      | none        | "FAMS"   | "FAM"       | :person    | :partner
  born         | "INDI"      | none        | "FAMC"   | "FAM"       | :person    | :child
  birth        | "INDI"      | "BIRT"      | "FAMC"   | "FAM"       | :person    | :child
  baptism      | "INDI"      | "CHR"       | "FAMC"   | "FAM"       | :person    | :child
  adoption     | "INDI"      | "ADOP"      | "FAMC"   | "FAM"       | :person    | :child
  sealing      | "INDI"      | "SLGC"      | "FAMC"   | "FAM"       | :person    | :child
  husband      | "FAM"       | none        | "HUSB"   | "INDI"      | :family    | :partner
  wife         | "FAM"       | none        | "WIFE"   | "INDI"      | :family    | :partner
  child        | "FAM"       | none        | "CHIL"   | "INDI"      | :family    | :child
}

spec fn is_tagged(tree: Tree, id: Id, tag: Str, parent: Id?) -> Bool {
  tree.outline.nodes.get(Int(id)) is some(node) and node.line.tag == tag and node.parent == parent
}

// No slip in the grammar's tables can hide a link that's written in one of those ways.
pub proof fn standard_links_count(tree: Tree, spelling: Spelling, parent: Id, link: Link) {
  from = link.source()
  to = link.target()

  require tree.is_classified(), points(tree, link.pointer, from, to)
  require is_tagged(tree, from, spelling.record, none), is_tagged(tree, to, spelling.target, none)
  require if spelling.event is some(event) {
    is_tagged(tree, parent, event, from)
  } else {
    parent == from
  }

  require is_tagged(tree, link.pointer, spelling.tag, parent)
  require link.side == spelling.side, link.tie.role == spelling.role
  require link.is_own == (spelling.event is none)

  claim is_link(tree, link) by {
    record_has_kind(tree, from, spelling.record)
    record_has_kind(tree, to, spelling.target)
    pointer_has_kind(tree, spelling, from, parent, link.pointer)
  }
}

proof fn record_has_kind(tree: Tree, record: Id, tag: Str) {
  require tree.is_classified(), is_tagged(tree, record, tag, none)
  claim if tag == "INDI" { tree.kind_at(Int(record)) == :record_indi }
  claim if tag == "FAM" { tree.kind_at(Int(record)) == :record_fam }
}

table kind_spelled(spelling: Spelling) -> Kind {
  :spouse                        => :fams
  :born                          => :indi_famc
  :birth or :baptism or :sealing => :famc
  :adoption                      => :adop_famc
  :husband                       => :fam_husb
  :wife                          => :fam_wife
  :child                         => :chil
}

proof fn pointer_has_kind(tree: Tree, spelling: Spelling, record: Id, parent: Id, pointer: Id) {
  require tree.is_classified(), is_tagged(tree, record, spelling.record, none)
  require if spelling.event is some(event) {
    is_tagged(tree, parent, event, record)
  } else {
    parent == record
  }

  require is_tagged(tree, pointer, spelling.tag, parent)

  claim tree.kind_at(Int(pointer)) == kind_spelled(spelling) by { tags_mean() }
}

// The prover can only look things up in the grammar's tables by constants.
proof fn tags_mean() {
  claim lines.is_standard_tag("INDI") and grammar.kind_of("INDI", none) == :record_indi
  claim lines.is_standard_tag("FAM") and grammar.kind_of("FAM", none) == :record_fam
  claim lines.is_standard_tag("FAMS") and grammar.kind_of("FAMS", :record_indi) == :fams
  claim lines.is_standard_tag("FAMC") and grammar.kind_of("FAMC", :record_indi) == :indi_famc
  claim lines.is_standard_tag("BIRT") and grammar.kind_of("BIRT", :record_indi) == :birt
  claim lines.is_standard_tag("CHR") and grammar.kind_of("CHR", :record_indi) == :chr
  claim lines.is_standard_tag("ADOP") and grammar.kind_of("ADOP", :record_indi) == :adop
  claim lines.is_standard_tag("SLGC") and grammar.kind_of("SLGC", :record_indi) == :slgc
  claim lines.is_standard_tag("HUSB") and grammar.kind_of("HUSB", :record_fam) == :fam_husb
  claim lines.is_standard_tag("WIFE") and grammar.kind_of("WIFE", :record_fam) == :fam_wife
  claim lines.is_standard_tag("CHIL") and grammar.kind_of("CHIL", :record_fam) == :chil
  claim grammar.kind_of("FAMC", :birt) == :famc and grammar.kind_of("FAMC", :chr) == :famc
  claim grammar.kind_of("FAMC", :slgc) == :famc and grammar.kind_of("FAMC", :adop) == :adop_famc
}
