// Small pieces that several screens share.

// A screen's heading takes the focus, so that a screen reader reads each new question, and a key
// that's pressed twice can't answer it.
pub view Heading(children: view()) {
  <h1 tabindex="-1" autofocus>children()</h1>
}
