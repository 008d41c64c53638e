import ./views/print_canvas { PrintCanvas }

view Page() {
  <main><PrintCanvas/></main>
}
