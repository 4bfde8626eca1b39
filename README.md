# Home in My Own Pawprints

A terminal game about a muddy dog, written in Stet. So far it shows the gaits.
