// The book's title, author, blurb and link for paying, and the author's form for them.
import drafts
import editing { Draft }
import icons { Icon }
import widgets/dialog { Dialog }
import ../../src/book { TitlePage }
import ./layout { Field, TextArea }

pub view TitleBlock(page: TitlePage, may_edit: Bool) {
  var is_editing = false

  <div class="title-page">
    <p class="eyebrow">"A serial novel"</p>
    <h1>{page.title}</h1>
    if not page.pen_name.is_blank() { <p class="byline">"by {page.pen_name}"</p> }
    if not page.blurb.is_blank() { <p class="blurb">{page.blurb}</p> }
    if may_edit {
      <button class="small" on.click={@is_editing = true}>
        <Icon name={icons.pencil}/>
        "Edit title page"
      </button>
    }
  </div>
  if @is_editing {
    <TitlePageForm page={page} on.close={@is_editing = false}/>
  }
}

view TitlePageForm(page: TitlePage, on.close) {
  var draft = Draft.of(page)

  <Dialog aria-label="Title page" on.close={on.close()}>
    <form
      edits={edit @draft}
      key={1}
      on.submit={
        await Server.book.update(form)
        on.close()
      }
    >
      <h2>"Title page"</h2>
      <drafts.Autosave name="title page"/>
      <Field label="Title" value={edit @draft.title} required/>
      <Field label="Pen name" value={edit @draft.pen_name}/>
      <TextArea label="Blurb" value={edit @draft.blurb} rows="5"/>
      <Field
        label="Link to where people pay (optional)"
        value={edit @draft.pay_link}
        inputmode="url"
        placeholder="https://"
      />
      <footer>
        <button
          type="button"
          on.click={
            form.reset()
            on.close()
          }
        >
          "Cancel"
        </button>
        <button class="primary">"Save"</button>
      </footer>
    </form>
  </Dialog>
}
