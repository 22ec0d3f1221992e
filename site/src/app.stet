import ./views/workbench { Workbench }

view Page() {
  <Workbench/>
}
