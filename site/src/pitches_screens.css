form, .alert { max-width: none }
textarea { min-height: 11rem }
