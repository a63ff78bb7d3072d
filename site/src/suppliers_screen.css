.other-name { margin: .125rem; white-space: normal }
