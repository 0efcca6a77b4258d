import widgets/dialog

// A dialog with a title and a button that closes it.
pub view Leaflet(title: Str, on.close, children: view()) {
  <dialog.Dialog class="leaflet" aria-label={title} on.close={on.close()}>
    <div class="stack">
      <header>
        <h2>{title}</h2>
        <button on.click={on.close()}>"Close"</button>
      </header>
      children()
    </div>
  </dialog.Dialog>
}
