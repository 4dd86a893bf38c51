// A warning across the top of the page. Its children are the buttons that answer it.
pub view Notice(headline: Str, detail: Str, children: view(), ...div) {
  <div class="alert warning notice" role="alert" ...>
    <p><strong>{headline}</strong>" {detail}"</p>
    children()
  </div>
}
