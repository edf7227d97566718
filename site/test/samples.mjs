// Data that several scripts give the page.
export const lamb = "5..4..3..4..5..5..5....."

// A draft as it's saved, from a tune in which a digit is a bar and a dot is a rest.
export function draftOf(tune, title, par) {
  const notes = [...tune.padEnd(32, ".")].map(note => Number(note) || null)
  return { notes, length: tune.length, title, par }
}
