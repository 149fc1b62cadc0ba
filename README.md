# binfield

Lays a written description over a binary file, to show and change its fields.
