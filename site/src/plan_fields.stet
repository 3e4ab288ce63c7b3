// The fields that the forms for bookings and outings share.
import editing { Draft }
import ../../share/places { Book }
import ../../share/plans { GroupName, GroupSize }
import ./layout { Field }

// For a form that edits a draft.
pub view GroupFields(
  edit group: Draft<GroupName>,
  edit size: Draft<GroupSize>,
  disabled: Bool = false,
) {
  <div class="group-fields">
    <GroupNameField value={edit @group} disabled={disabled}/>
    <GroupSizeField value={edit @size} disabled={disabled}/>
  </div>
}

// For a form that has no draft, and reads its fields by the names `group` and `size`.
pub view NamedGroupFields() {
  <div class="group-fields"><GroupNameField name="group"/><GroupSizeField name="size"/></div>
}

view GroupNameField(...input) {<Field label="Group name" required .../>}

view GroupSizeField(...input) {<Field label="How many" type="number" min="1" required .../>}

// The options for a select, by crag.
pub view PlaceOptions(book: Book) {
  for crag in book.crags() {
    <optgroup label={crag}>
      for place in book.places if place.details.crag == crag {
        <option value={place.id}>{place.details.name}</option>
      }
    </optgroup>
  }
}
