// Checks that people and their families point to each other. This never looks at anyone's sex, or
// at how many partners, parents or families they have.
import ./grammar
import ./kinds { Kind }
import ./lines
import ./outline { Id }
import ./records { Records }
import ./report { Finding, Report }
import ./structures { Tree }

part links_by_tag

pub type Role = partner | child

// A person's place in a family, which both records have to state.
data Tie { person: Id, family: Id, role: Role }

// The record that a tie is stated in.
type Side = person | family

// An event, such as an adoption, can name a family, and an extension can put any link in a new
// place. Neither is the record's own link, so it needs an answer but can't be one.
data Link { tie: Tie, side: Side, is_own: Bool, pointer: Id }

fn Link.source(self) -> Id {
  if @side is :person { @tie.person } else { @tie.family }
}

fn Link.target(self) -> Id {
  if @side is :person { @tie.family } else { @tie.person }
}

fn Side.opposite(self) -> Side {
  if self is :family { :person } else { :family }
}

// The structure is somewhere in one record, and points to the other.
spec fn points(tree: Tree, pointer: Id, from: Id, to: Id) -> Bool {
  tree.outline.nodes.get(Int(pointer)) is some(node)
    and node.record == from
    and node.line.spaced_pointer() is some(xref)
    and records.leads_to(tree, xref, to)
}

// What counts as a link. In a person's record it's any kind of pointer to a family, so this doesn't
// rest on a list of the events that can have one.
spec fn is_link(tree: Tree, link: Link) -> Bool {
  opaque
  Tie { person, family, role } = link.tie
  node = tree.outline.nodes.get(Int(link.pointer)) else return false
  kind = tree.kind_at(Int(link.pointer)) else return false
  is_stated = match link.side {
    :person => points(tree, link.pointer, person, family)
      and kind.payload == :pointer("FAM")
      and (role is :partner) == (kind is :fams)
      and link.is_own == (node.parent == person and kind is :fams | :indi_famc)
    :family => points(tree, link.pointer, family, person)
      and (if role is :partner { kind is :fam_husb | :fam_wife } else { kind is :chil })
      and link.is_own == (node.parent == family)
  }

  is_stated
    and tree.kind_at(Int(person)) == :record_indi
    and tree.kind_at(Int(family)) == :record_fam
}

spec fn is_one_way(tree: Tree, link: Link) -> Bool {
  opaque
  is_link(tree, link) and every reply: Link { not (is_link(tree, reply) and answers(reply, link)) }
}

spec fn names(message: Str, tree: Tree, record: Id) -> Bool {
  opaque
  tree.outline.nodes.get(Int(record)) is some(node) and message.contains(records.handle(node))
}

// The finding is on the link's line and names both records. It's an error for a record's own link.
spec fn is_about(finding: Finding, tree: Tree, link: Link) -> Bool {
  tree.outline.nodes.get(Int(link.pointer)) is some(node)
    and finding.line == node.number
    and (finding.severity is :error) == link.is_own
    and names(finding.message, tree, link.tie.person)
    and names(finding.message, tree, link.tie.family)
}

pub spec fn are_reported(tree: Tree, report: Report) -> Bool {
  every link: Link {
    if is_one_way(tree, link) {
      any finding in report.findings { is_about(finding, tree, link) }
    }
  }
}

pub fn check(tree: Tree, index: Records, edit report: Report) {
  proved require index.is_index_of(tree)
  claim are_reported(tree, report)
  claim report.keeps(old report)

  // Nothing else is reported, so a link that goes both ways never is.
  claim every finding in report.findings {
    (old report).findings.has(finding)
      or any link: Link { is_one_way(tree, link) and is_about(finding, tree, link) }
  }

  found = find_links(tree, index)
  unanswered = one_way(found)
  prove every link: Link { unanswered.has(link) == is_one_way(tree, link) }
  for at, link in unanswered {
    invariant report.findings.size == (old report).findings.size + at
    invariant every k in 0..at {
      is_about(report.findings[(old report).findings.size + k], tree, unanswered[k])
    }

    number = tree.node(link.pointer).number
    message = describe(tree, link)
    if link.is_own { report.error(number, message) } else { report.warn(number, message) }
  }
}

spec fn answers(reply: Link, link: Link) -> Bool {
  reply.is_own and reply.tie == link.tie and reply.side != link.side
}

fn one_way(links: [Link]) -> List<Link> {
  claim every link in links {
    result.has(link) == not links.any(reply => answers(reply, link))
  }

  claim every link in result { links.has(link) }

  // A tie that both records state is never blamed, whoever else is in the family.
  claim every by_person in links {
    every by_family in links {
      if by_person.side is :person
          and by_family.side is :family
          and by_person.is_own
          and by_family.is_own
          and by_person.tie == by_family.tie {
        every link in result { link.tie != by_person.tie }
      }
    }
  }

  var stated = Set<(Tie, Side)>()
  for at, link in links {
    invariant every tie: Tie {
      every side: Side {
        stated.has((tie, side))
          == links[..at].any(done => done.is_own and done.tie == tie and done.side == side)
      }
    }

    if link.is_own { stated.add((link.tie, link.side)) }
  }

  links.filter(link => not stated.has((link.tie, link.side.opposite())))
}

// A pointer that leads nowhere, or to the wrong kind of record, is reported with the pointers.
fn find_links(tree: Tree, index: Records) -> List<Link> {
  proved require index.is_index_of(tree)
  claim every link: Link { result.has(link) == is_link(tree, link) }

  var links = List<Link>()
  for id: Id, _ in tree.outline.nodes {
    if link_at(tree, index, id) is some(link) { links.push(link) }
  }

  links
}

fn link_at(tree: Tree, index: Records, pointer: Id) -> Link? {
  proved require index.is_index_of(tree)
  claim every link: Link {
    (result == link) == (link.pointer == pointer and is_link(tree, link))
  }

  node = tree.node(pointer)
  record = try node.record
  kind = try tree.kind(pointer)
  (side, role) = try meaning(try tree.kind(record), kind)
  target = try index.target(tree, pointer)
  (person, family) = if side is :family { (target, record) } else { (record, target) }
  is_own = node.parent == record and kind is not :famc | :adop_famc
  Link { tie: Tie { person, family, role }, side, is_own, pointer }
}

// The line is a person's own FAMC or FAMS, or a family's own HUSB, WIFE or CHIL.
pub spec fn is_own_link(tree: Tree, pointer: Id) -> Bool {
  record = tree.outline.nodes.get(Int(pointer))?.parent else return false
  kind = tree.kind_at(Int(pointer))
  tree.outline.nodes.get(Int(record)) is some(node)
    and node.parent is none
    and match tree.kind_at(Int(record)) {
      some(:record_indi) => kind is some(:fams | :indi_famc)
      some(:record_fam) => kind is some(:fam_husb | :fam_wife | :chil)
      else => false
    }
}

// Returns the role that a line states if it's a person's or a family's own link, even to @VOID@.
pub fn own_role(tree: Tree, pointer: Id) -> Role? {
  claim (result is not none) == is_own_link(tree, pointer)
  claim if result is some(role) {
    (role is :partner) == (tree.kind_at(Int(pointer)) is some(:fams | :fam_husb | :fam_wife))
  }

  record = try tree.node(pointer).parent
  kind = try tree.kind(pointer)
  if tree.node(record).parent is not none or kind is :famc | :adop_famc { return none }
  (try meaning(try tree.kind(record), kind)).1
}

table meaning(record: Kind, pointer: Kind) -> (Side, Role)? {
  :record_indi | :fams                             => (:person, :partner)
  :record_indi | :indi_famc or :famc or :adop_famc => (:person, :child)
  :record_fam  | :fam_husb or :fam_wife            => (:family, :partner)
  :record_fam  | :chil                             => (:family, :child)
  _            | _                                 => none
}

table tags_back(side: Side, role: Role) -> Str {
  :family | :partner => "FAMS"
  :family | :child   => "FAMC"
  :person | :partner => "HUSB or WIFE"
  :person | :child   => "CHIL"
}

fn describe(tree: Tree, link: Link) -> Text {
  claim names(result, tree, link.tie.person) and names(result, tree, link.tie.family)

  (source, target) = (link.source(), link.target())
  tag = tree.node(link.pointer).line.tag
  "one-way link{origin(link, tag)}: {records.name(tree.node(source))} has {tag} to "
    + "{records.name(tree.node(target))} (line {tree.node(target).number}), "
    + "which has no {tags_back(link.side, link.tie.role)} back"
}

fn origin(link: Link, tag: Str) -> Str {
  if link.is_own { "" } else if tag == "FAMC" { " from an event" } else { " from an extension" }
}
