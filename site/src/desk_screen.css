.checklist { max-width: 40rem }
.checklist a { font: 1.15rem var(--font-book) }
