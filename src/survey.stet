// Measures what's left of each mark on one generation's sheet. Each measurement has a module of its
// own, and this one takes them in order.
import ./clogs { is_clogged }
import ./contacts { Contact, black_joins, find_contacts }
import ./counts { count_pieces, surviving_black }
import ./ink { ink_on_face }
import ./pieces { PieceCounter, Pixel, are_black }
import ./scene { Scene, is_owned }
import ./tables { Tables }
import ./traces { Traces }
import ./wear { Wear }

pub data Condition {
  pieces: Int,                // how many separate pieces its surviving black pixels form
  loose_pieces: Int? = none,  // for a gray, how many pieces touch no other mark's black
  ink: F64? = none,           // for a gray that can be seen, the share on what's left of its face
  is_sliver: Bool = false,    // it's a gray whose ink may show, and yet miss its face
  is_visible: Bool,
  is_clogged: Bool,
}

pub data Survey { conditions: List<Condition>, contacts: List<Contact> }

pub spec fn in_contact(found: Survey, first: Int, second: Int) -> Bool {
  any contact in found.contacts { contact.first == first and contact.second == second }
}

// Only a mark that can be seen has pieces or is clogged, and only marks with pieces are in contact.
pub spec fn Survey.is_consistent(self) -> Bool {
  (every condition in @conditions {
    condition.is_visible or (condition.pieces == 0 and not condition.is_clogged)
  })
    and every contact in @contacts {
      0 <= contact.first < contact.second < @conditions.size
        and @conditions[contact.first].pieces != 0
        and @conditions[contact.second].pieces != 0
    }
}

pub fn survey(scene: Scene, tables: Tables?, wear: Wear, is_original: Bool = false) -> Survey {
  claim result.is_consistent()
  claim every contact in result.contacts {
    black_joins(scene.sheet, scene.owners, contact.first, contact.second)
  }

  claim every mark, condition in result.conditions {
    if scene.owners.has_none_of(mark) { not condition.is_visible }
  }

  claim every mark, condition in result.conditions {
    (condition.loose_pieces is not none) == (scene.layout.marks[mark].mark.kind == :gray)
  }

  pixels_by_mark = scene.pixels_by_mark()
  traces = Traces(scene, wear, pixels_by_mark, is_original)
  var counter = PieceCounter(scene.sheet), seeds_by_mark = List<List<Pixel>>()
  for index, pixels in pixels_by_mark {
    // A mark's seeds are its own black, so a contact that's found from them is that mark's.
    invariant every mark, own in seeds_by_mark {
      are_black(scene.sheet, own) and every pixel in own { is_owned(scene.owners, pixel, mark) }
    }

    invariant every mark, own in seeds_by_mark { traces.is_shown[mark] or own.is_empty() }

    seeds: List<Pixel> = if traces.is_shown[index] {
      surviving_black(scene, index, pixels, traces, edit counter)
    } else {
      []
    }

    seeds_by_mark.push(seeds)
  }

  var conditions = List<Condition>()
  for index, pixels in pixels_by_mark {
    is_visible = traces.is_shown[index]
    (pieces, loose_pieces) = count_pieces(scene, index, pixels, seeds_by_mark, edit counter)
    ink = if is_visible { ink_on_face(scene, index) } else { none }
    conditions.push(Condition {
      pieces,
      loose_pieces,
      ink,
      is_sliver: scene.baseline.faces.get(index) is some(face) and face.is_sliver(),
      is_visible,
      is_clogged: is_visible and is_clogged(scene, scene.layout.marks[index].mark, ink),
    })
  }

  contacts = find_contacts(scene, tables, seeds_by_mark, conditions, edit counter)
  Survey { conditions, contacts }
}
