// The surveyor's steps that several scripts take.

// Replaces what's in a field, as typing would.
function fill(tab, selector, text) {
  return tab.run((selector, text) => {
    const field = document.querySelector(selector);
    field.value = text;
    field.dispatchEvent(new InputEvent("input", { bubbles: true }));
  }, selector, text);
}

// The form has to be at Work.
export const nameTree = (tab, name) => fill(tab, ".questions > label input", name);

// Writes "Note 1.", "Note 2." and so on. The form has to be at Details.
export function writeNotes(tab, count, between = "\n") {
  const notes = Array.from({ length: count }, (_, i) => `Note ${i + 1}.`);
  return fill(tab, "textarea", notes.join(between));
}

// Adds a tree with the same answers as the example's. The form is left at its Wires.
export async function addBeech(tab, name = "") {
  await tab.click("Add tree", "Reduce the crown", "Over 15m");
  await nameTree(tab, name);
  await tab.click("North", "Greenhouse", "Too heavy to hold", "In this tree");
  await tab.click("East", "Fence", "No, it stays up", "One person could hold them", "In this tree");
  await tab.click("South", "Pavement", "Yes, there's a way round", "West", "Open lawn");
  await tab.click("Wires", "None, I've looked all round");
}

// Makes the same job as `open_beech_and_apple` does for the page tests.
export async function makeBeechAndApple(tab) {
  await tab.click("Example", "Add tree");
  await nameTree(tab, "Apple");
  await tab.click("Take the tree down", "Grind it out", "Under 6m");
  await tab.click("North", "Greenhouse", "One person could hold them", "In this tree");
  for (const side of ["East", "South", "West"]) await tab.click(side, "Open lawn");
  await tab.click("Wires", "None, I've looked all round");
}
