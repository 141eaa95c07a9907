// The C side of suboptions.stet.
// cc: -D_GNU_SOURCE
#include <stdlib.h>
#include <string.h>
#include "stet.h"

static StetOutcome suboptions_split(Text list, TextList names, StetOutcome ok(SuboptionList result)) {
  if (strlen(list.data) != list.size) return fail_with_ZeroByte((ZeroByte){0});

  // The memory is zeroed, so the array ends with the null pointer that getsubopt looks for.
  char **tokens = stet_allocate((names.size + 1) * sizeof *tokens);
  for (size_t i = 0; i < names.size; i++) tokens[i] = (char *)names.data[i].data;

  // getsubopt overwrites each comma, so it gets a copy.
  char *rest = stet_allocate(list.size + 1);
  memcpy(rest, list.data, list.size);

  SuboptionList found = {0};
  while (*rest != '\0') {
    char *item = rest, *value = NULL;
    int position = getsubopt(&rest, tokens, &value);
    Suboption suboption = {0};
    if (position < 0) {
      suboption.kind = Suboption_unknown;
      suboption.unknown = stet_string(item);
    } else {
      suboption.kind = Suboption_known;
      suboption.known.position = position;
      if (value) suboption.known.value = (TextOrNone){.is_some = true, .value = stet_string(value)};
    }
    stet_push(&found, suboption);
  }

  return ok(found);
}
