// Opening a form, and acting on what was typed in it.
part of app

pub fn App.open_form(edit self, subject: Subject) { @form = Form.new(subject, @records) }

pub fn App.add_folder(edit self) {
  row = @current_row() else return @refuse("A folder needs a box. Press b to add one.")
  @open_form(:new_folder(row.box))
}

pub fn App.edit_selected(edit self) {
  row = @current_row() else return
  @open_form(if row.slot is some(slot) { :folder(row.box, slot) } else { :box(row.box) })
}

// A form that's refused stays open, unless no correction would help.
pub fn App.submit_form(edit self) {
  form = @form.take() else return
  {
    match form.purpose {
      :editing(subject) => @make(:form(subject, form))
      :gathering => @plan_gathering(form.typed_terms())
    }
  } catch e {
    match e {
      entry.Invalid(invalid) => @form = Form { ..form, problem: invalid.message }
      archive.Refusal(refusal) => @form = Form { ..form, problem: "{refusal}" }
      else => @refuse("{e}")
    }
  }
}
