// Decides what's done with each field of a file: which lists are tidied, and how they're folded.
import ./control { Style }
import ./dependencies { Folding }
import ./fields { ListKind }
import ./format
import ./layout
import ./quotes
import ./stanzas { Stanza, meanings }

pub type Treatment =
  | keep             // It isn't a dependency list.
  | check(ListKind)  // dpkg copies this list's lines into a built file, so they're kept.
  | tidy(ListKind, Folding)

pub spec fn Treatment.list_kind(self) -> ListKind? {
  if self is :check(kind) | :tidy(kind, _) { kind } else { none }
}

// A file's stanzas, with what has to be known of the whole file before any of them is written.
pub type Plan {
  pub readonly stanzas: [Stanza],
  pub readonly folding: Folding,
  first_stanza: Int?,  // Only its fields can be quoted.
  quoted_names: Set<List<u8>>,
}
  claim @first_stanza == format.find_first_stanza(meanings(@stanzas))
  claim every name: [u8] {
    if format.could_name_a_list(name) {
      @quoted_names.has(format.lower_case(name))
        == any stanza in meanings(@stanzas) { stanza.quotes(name) }
    }
  }

pub fn Plan.new(all_stanzas: [Stanza], style: Style) -> Plan {
  claim result.stanzas == all_stanzas
  claim result.folding == layout.folding_of(meanings(all_stanzas), style)

  first_stanza = all_stanzas.find_where(stanza => not stanza.fields.is_empty())
  first = if first_stanza is some(index) { all_stanzas[index] } else { Stanza {} }
  Plan {
    stanzas: all_stanzas,
    folding: choose_folding(first, style),
    first_stanza,
    quoted_names: quotes.quoted_names(all_stanzas),
  }
}

fn choose_folding(first: Stanza, style: Style) -> Folding {
  // dpkg-deb reads a binary package's control file, and refuses our folding in either style.
  if first.has_field("Package") { return :one_line }
  if style == :tall { return :tall }

  // Policy 7.1 only lets a debian/control fold its lists. A .dsc or a .changes starts with a Source
  // too, but has a Format.
  if first.has_field("Source") and not first.has_field("Format") { :if_too_wide } else { :one_line }
}

pub fn Plan.treatment(self, stanza_index: Int, name: Str) -> Treatment {
  claim (result is :tidy(_, _)) == format.is_tidied_list(meanings(@stanzas), stanza_index, name)
  claim result.list_kind() == format.list_kind(name)
  claim if result is :tidy(_, folding) { folding == @folding }

  :relationship(kind) = fields.kind_of(name) else return :keep
  is_copied = fields.is_user_defined_list(name)
    or (@first_stanza == stanza_index and @quoted_names.has(name.bytes.lower_ascii()))
  if is_copied { :check(kind) } else { :tidy(kind, @folding) }
}
