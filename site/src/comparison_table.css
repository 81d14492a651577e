/* On a phone, the names wrap so that both results stay in view. */
.name { white-space: normal; overflow-wrap: anywhere }
