// Counts the values that each field is given along one path, which a State may have forgotten.
import ./moves { Opening, Placement }
import ./schema { Schema }
import ./reasons/progress { Progress, held }

// Only one record of each kind is open at a time, so these are by a field's id.
pub type Ranks { counts: List<Size> }

pub fn Ranks.new(schema: Schema) -> Ranks { Ranks { counts: List.filled(schema.rule_count(), 0) } }

pub spec fn Ranks.covers(self, schema: Schema, progress: Progress) -> Bool {
  @counts.size == schema.rule_count()
    and every field in 0..@counts.size { held(schema, progress.entries, field) <= @counts[field] }
}

// Returns how many values the placement's field has now, counting this one.
pub fn Ranks.add(edit self, schema: Schema, placement: Placement) -> Size {
  claim every progress: Progress {
    if (old self).covers(schema, progress) {
      @covers(schema, progress.after(schema, :place(placement)))
        and (progress.has_room_for(schema, placement)
          or not schema.has_room(placement.field, result))
    }
  }

  for done, opening in placement.opens {
    invariant every progress: Progress {
      if (old self).covers(schema, progress) {
        @covers(schema, progress.opened(schema, placement.opens[..done]))
      }
    }

    @open(schema, opening)
  }

  @counts[placement.field] += 1
  @counts[placement.field]
}

fn Ranks.open(edit self, schema: Schema, opening: Opening) {
  claim every progress: Progress {
    if (old self).covers(schema, progress) {
      @covers(schema, progress.entered(schema, opening.record, opening.order))
    }
  }

  @counts[opening.record] += 1
  for field in schema.rule(opening.record).fields { @counts[field] = 0 }
}
