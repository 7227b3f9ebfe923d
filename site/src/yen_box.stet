// Puts a ¥ in front of a field. Reading what's typed is left to the field, since a price in "Your
// fares" follows each key, and one in a dialog waits for Save.
pub view YenBox(children: view()) {
  <span class="input">
    <span>"¥"</span>
    children()
  </span>
}
