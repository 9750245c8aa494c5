{
  "deps/extra/data_table/data_table.Say.table_search: Search": "Buscar",
  "deps/extra/data_table/data_table.Say.table_filter: Filter by {column}": "Filtrar por {column}",
  "deps/extra/data_table/data_table.Say.table_filter_in_use: Filter by {column} ({count, number})": "Filtrar por {column} ({count, number})",
  "deps/extra/data_table/data_table.Say.table_yes: Yes": "Sim",
  "deps/extra/data_table/data_table.Say.table_no: No": "Não",
  "deps/extra/data_table/data_table.Say.table_number: {n, number}": "{n, number}",
  "deps/extra/data_table/data_table.Say.table_reset: Reset": "Limpar",
  "deps/extra/data_table/data_table.Say.table_columns: Columns": "Colunas",
  "deps/extra/data_table/data_table.Say.table_resize: Resize {column}": "Redimensionar {column}",
  "deps/extra/data_table/data_table.Say.table_sort: Sort by": "Ordenar por",
  "deps/extra/data_table/data_table.Say.table_unsorted: Default order": "Ordem padrão",
  "deps/extra/data_table/data_table.Say.table_ascending: {column}, ascending": "{column}, crescente",
  "deps/extra/data_table/data_table.Say.table_descending: {column}, descending": "{column}, decrescente",
  "deps/extra/data_table/data_table.Say.table_sort_rank: {column}, sort {rank, number}": "{column}, ordem {rank, number}",
  "deps/extra/data_table/data_table.Say.table_blank: (blank)": "(em branco)",
  "deps/extra/data_table/data_table.Say.table_loading: Loading…": "Carregando…",
  "deps/extra/data_table/data_table.Say.table_no_rows: Nothing here yet": "Ainda não há nada aqui",
  "deps/extra/data_table/data_table.Say.table_no_matches: No results": "Nenhum resultado",
  "deps/extra/data_table/data_table.Say.table_no_matches_hint: Try other words, or fewer filters.": "Tente outras palavras ou menos filtros.",
  "deps/extra/data_table/data_table.Say.table_clear_filters: Clear filters": "Limpar filtros",
  "deps/extra/data_table/data_table.Say.table_select_row: Select {row}": "Selecionar {row}",
  "deps/extra/data_table/data_table.Say.table_select_page: Select all rows shown": "Selecionar todas as linhas exibidas",
  "deps/extra/data_table/data_table.Say.table_select_all: Select all {total, number}": "Selecionar todas as {total, number}",
  "deps/extra/data_table/data_table.Say.table_selected: {count, number} of {total, number} selected": "{count, number} de {total, number} selecionadas",
  "deps/extra/data_table/data_table.Say.table_clear_selection: Clear selection": "Limpar seleção",
  "deps/extra/data_table/data_table.Say.table_showing: {first, number}–{last, number} of {total, number}": "{first, number}–{last, number} de {total, number}",
  "deps/extra/data_table/data_table.Say.table_page_size: Rows per page": "Linhas por página",
  "deps/extra/data_table/pagination.Say.pagination_pages: Pages": "Páginas",
  "deps/extra/data_table/pagination.Say.pagination_page: Page {page, number}": "Página {page, number}",
  "deps/extra/data_table/pagination.Say.pagination_number: {page, number}": "{page, number}",
  "deps/extra/data_table/pagination.Say.pagination_previous: Previous page": "Página anterior",
  "deps/extra/data_table/pagination.Say.pagination_next: Next page": "Próxima página",
  "site/src/terms_views.Say.was: Was {job}, {points}": "Era {job}, {points}",
  "site/src/claim_card.Say.done_by_grower: Done by the grower on {day, date, medium}": "Feito pelo produtor em {day, date, medium}",
  "site/src/claim_card.Say.done_by_mill: Done by the mill on {day, date, medium}": "Feito pela fábrica em {day, date, medium}",
  "site/src/claim_card.Say.moves_share: If confirmed, the grower's share goes from {now} to {later}.": "Se confirmado, a parte do produtor vai de {now} para {later}.",
  "site/src/claim_card.Say.keeps_share: If confirmed, the grower's share stays at {now}.": "Se confirmado, a parte do produtor continua em {now}.",
  "site/src/division_views.Say.top_up: The {minimum}% minimum adds {volume} to what the grower's points would give.": "O mínimo de {minimum}% acrescenta {volume} ao que os pontos dariam ao produtor.",
  "site/src/division_views.Say.left_out: {count, plural, one {# job was claimed but not confirmed by this date, so it doesn't count.} other {# jobs were claimed but not confirmed by this date, so they don't count.}}": "{count, plural, one {# serviço foi declarado, mas não confirmado até esta data, e por isso não conta.} other {# serviços foram declarados, mas não confirmados até esta data, e por isso não contam.}}",
  "site/src/entry_views.Say.recorded: Recorded by {name} on {day, date, medium}": "Registrado por {name} em {day, date, medium}",
  "site/src/entry_views.Say.confirmed: Confirmed by {name} on {day, date, medium}": "Confirmado por {name} em {day, date, medium}",
  "site/src/entry_views.Say.disputed: Disputed by {name} on {day, date, medium}": "Contestado por {name} em {day, date, medium}",
  "site/src/jobs_screen.Say.disputed: Last claim disputed: “{reason}”": "Último registro contestado: “{reason}”",
  "site/src/entry_views.Say.withdrawn: Withdrawn by {name} on {day, date, medium}": "Retirado por {name} em {day, date, medium}",
  "site/src/entry_views.Say.superseded: Superseded on {day, date, medium}": "Substituído em {day, date, medium}",
  "site/src/entry_views.Say.confirm: Confirm: {title}": "Confirmar: {title}",
  "site/src/entry_views.Say.dispute: Dispute: {title}": "Contestar: {title}",
  "site/src/entry_views.Say.withdraw: Withdraw: {title}": "Retirar: {title}",
  "site/src/home_screen.Say.invited_as_grower: {host} has invited you to act for the grower, {party}.": "{host} convidou você para representar o produtor, {party}.",
  "site/src/home_screen.Say.invited_as_mill: {host} has invited you to act for the mill, {party}.": "{host} convidou você para representar a fábrica, {party}.",
  "site/src/jobs_screen.Say.record: We did this: {job}": "Nós fizemos: {job}",
  "site/src/next_steps.Say.jobs: {count, plural, one {# job is} other {# jobs are}} waiting for your answer": "{count, plural, one {# serviço aguarda} other {# serviços aguardam}} sua resposta",
  "site/src/next_steps.Say.cuttings: {count, plural, one {# cutting is} other {# cuttings are}} waiting for your answer": "{count, plural, one {# corte aguarda} other {# cortes aguardam}} sua resposta",
  "site/src/overview_screen.Say.growers_points: {land, plural, one {# point} other {# points}} for the land, and {work, number} for work": "{land, plural, one {# ponto} other {# pontos}} pela terra e {work, number} por serviços",
  "site/src/overview_screen.Say.mills_points: {work, plural, one {# point} other {# points}} for work": "{work, plural, =0 {0 pontos} one {# ponto} other {# pontos}} por serviços",
  "site/src/overview_screen.Say.guarantee: Whatever happens, the grower gets at least {share}% of each cutting.": "Aconteça o que acontecer, o produtor fica com pelo menos {share}% de cada corte.",
  "site/src/overview_screen.Say.held_up: Points alone would give the grower {earned}, so the {share}% minimum applies.": "Só pelos pontos, o produtor ficaria com {earned}. Por isso vale o mínimo de {share}%.",
  "site/src/all_accounts_screen.Say.give_role: Make {role}": "Tornar {role}",
  "site/src/all_accounts_screen.Say.give_role_to: Make {email} {role}": "Tornar {email} {role}",
  "site/src/proposal_screen.Say.title: Job {row}": "Serviço {row}",
  "site/src/proposal_screen.Say.year: Year of job {row}": "Ano do serviço {row}",
  "site/src/proposal_screen.Say.points: Points for job {row}": "Pontos do serviço {row}",
  "site/src/words.Say.points: {count, plural, one {# point} other {# points}}": "{count, plural, =0 {0 pontos} one {# ponto} other {# pontos}}",
  "site/src/proposal_screen.Say.remove: Remove job {row}": "Remover o serviço {row}",
  "site/src/people_screen.Say.remove: Remove {name}": "Remover {name}",
  "site/src/share_chart.Say.minimum: Minimum {share}%": "Mínimo de {share}%",
  "site/src/cutting_statement_screen.Say.basis: The grower held {grower, number} of the {total, number} points earned by this date, and is guaranteed at least {minimum}%.": "O produtor tinha {grower, number} dos {total, number} pontos ganhos até esta data, e tem garantia de pelo menos {minimum}%.",
  "site/src/words.Say.basis: {land} for the land, and a minimum of {minimum}%": "{land} pela terra e mínimo de {minimum}%",
  "site/src/people_screen.Say.cancel: Cancel the invitation to {address}": "Cancelar o convite de {address}",
  "site/src/words.Say.to_answer: {count, number} to answer": "{count, number} para responder",
  "site/src/words.Say.cutting: Cutting of {volume}": "Corte de {volume}",
  "document: The Grower's Share": "A Parte do Produtor",
  "text: This isn't valid.": "Este valor não é válido.",
  "text: Enter a whole number.": "Digite um número inteiro.",
  "text: Enter a plain number such as 1.5, with at most 1 decimal place.": "Digite um número simples, como 1,5, com no máximo 1 casa decimal.",
  "text: Enter a plain number such as {example}, with at most {count} decimal places.": "Digite um número simples, como {example}, com no máximo {count} casas decimais.",
  "text: Enter a date.": "Digite uma data.",
  "text: Choose one of the options.": "Escolha uma das opções.",
  "text: Part of this form may not have loaded. Continue anyway?": "Parte deste formulário pode não ter carregado. Continuar mesmo assim?",
  "text: This form hasn't finished loading. Please try again.": "Este formulário ainda não terminou de carregar. Tente de novo.",
  "text: Keep mine": "Manter o meu",
  "text: Use theirs": "Usar o da outra pessoa",
  "text: This changed while you were editing.": "Isto mudou enquanto você editava.",
  "text: The form that you sent before this page loaded was saved.": "O formulário que você enviou antes de a página carregar foi salvo.",
  "text: You removed a row.": "Você removeu uma linha.",
  "text: This wasn't sent, because you've continued it in another tab.": "Isto não foi enviado, porque você continuou em outra aba.",
  "text: This device can't store all of your changes, so keep this page open.": "Este aparelho não consegue guardar todas as suas alterações. Mantenha esta página aberta.",
  "text: This page changed before you could answer “{text}”": "A página mudou antes que você respondesse a “{text}”",
  "text: Signing out. Please keep this page open while your changes are sent.": "Saindo. Mantenha esta página aberta enquanto suas alterações são enviadas.",
  "text: You're signed out on this device. Waiting for the server.": "Você saiu neste aparelho. Aguardando o servidor.",
  "text: There's nothing at this address.": "Não há nada neste endereço.",
  "text: That wasn't saved, because the server can't be reached. Please try again.": "Não foi salvo, porque não há conexão com o servidor. Tente de novo.",
  "text: Something wasn't saved, because you were being signed in or out. Please try again.": "Algo não foi salvo, porque você estava entrando ou saindo. Tente de novo.",
  "text: {reason} An earlier try may have been saved, so please check.": "{reason} Uma tentativa anterior pode ter sido salva. Confira.",
  "text: Part of it may have been done, so please check.": "Uma parte pode ter sido feita. Confira.",
  "text: That wasn't saved, because this has changed since you opened it. Please check it and try again.": "Não foi salvo, porque isto mudou desde que você abriu. Confira e tente de novo.",
  "text: A change wasn't kept, because its item has been closed, replaced or removed.": "Uma alteração não foi mantida, porque o item foi encerrado, substituído ou removido.",
  "text: Waiting for the server. Please keep this page open.": "Aguardando o servidor. Mantenha esta página aberta.",
  "text: This page couldn't be brought up to date. It will keep trying.": "Não foi possível atualizar esta página. Vamos continuar tentando.",
  "text: It will keep trying.": "Vamos continuar tentando.",
  "text: That was saved, but this page couldn't be brought up to date. {reason}": "Foi salvo, mas não foi possível atualizar esta página. {reason}",
  "text: A change made by the previous account may or may not have been saved.": "Uma alteração feita pela conta anterior pode ou não ter sido salva.",
  "text: Your last change may not have been saved before you left. Please check.": "Sua última alteração pode não ter sido salva antes de você sair. Confira.",
  "text: Your last change wasn't saved before you left.": "Sua última alteração não foi salva antes de você sair.",
  "text: There have been too many tries. Please wait a while, and try again.": "Houve tentativas demais. Espere um pouco e tente de novo.",
  "text: Your earlier try was saved, so this one wasn't sent. Please check.": "Sua tentativa anterior foi salva, então esta não foi enviada. Confira.",
  "text: Your earlier try may have been saved, so this one wasn't sent. Please check, and try again if you still need to.": "Sua tentativa anterior pode ter sido salva, então esta não foi enviada. Confira e tente de novo se ainda precisar.",
  "text: That didn't get through, and wasn't saved. Please try again.": "O envio falhou e nada foi salvo. Tente de novo.",
  "text: This page is out of date. Please reload it.": "Esta página está desatualizada. Recarregue-a.",
  "text: That was saved, but this page is out of date. Please reload it.": "Foi salvo, mas esta página está desatualizada. Recarregue-a.",
  "text: That was saved, but the server's reply was lost. Please reload the page.": "Foi salvo, mas a resposta do servidor se perdeu. Recarregue a página.",
  "text: The server isn't answering, so your change may not have been saved. This page will keep checking.": "O servidor não responde, e sua alteração pode não ter sido salva. Vamos continuar verificando.",
  "text: The change that this page was checking on was saved after all.": "A alteração que estávamos verificando foi salva, afinal.",
  "text: This wasn't sent, because what you sent before may have been saved.": "Isto não foi enviado, porque o que você enviou antes pode ter sido salvo.",
  "text: That was the same as your earlier try, so it's been saved only once.": "Era igual à sua tentativa anterior, então foi salvo só uma vez.",
  "text: The server refused to sign you out, so you may still be signed in.": "O servidor recusou a saída, e sua sessão pode continuar aberta.",
  "text: The server didn't answer. Please try again.": "O servidor não respondeu. Tente de novo.",
  "text: You're signed in now. Please try again.": "Agora você entrou. Tente de novo.",
  "text: Done": "Pronto",
  "text: Enter the year in full.": "Digite o ano completo.",
  "text: Dismiss": "Fechar",
  "text: This page has changed, and your text may not have been saved. You had typed: “{text}”": "A página mudou, e seu texto pode não ter sido salvo. Você tinha digitado: “{text}”",
  "text: This page changed as it loaded, so nothing was done. Please try again.": "A página mudou ao carregar, e nada foi feito. Tente de novo.",
  "text: Some of what you typed was missed while the form was busy. Please check the form before you send it.": "Parte do que você digitou se perdeu enquanto o formulário estava ocupado. Confira antes de enviar.",
  "text: The form was busy, so it didn't take what you typed: “{text}”": "O formulário estava ocupado e não recebeu o que você digitou: “{text}”",
  "text: The form was busy, so your last press didn't count.": "O formulário estava ocupado, e seu último toque não valeu.",
  "text: That could be two numbers. Write {whole} or {decimal}.": "Isso pode ser lido de dois jeitos. Escreva {whole} ou {decimal}.",
  "text: You typed {typed}, which this field would take for {value}.": "Você digitou {typed}, que este campo leria como {value}.",
  "text: This is required.": "Este campo é obrigatório.",
  "text: Some changes haven't been saved. Sign out anyway?": "Algumas alterações não foram salvas. Sair mesmo assim?",
  "text: That changed just as you pressed it, so nothing was done. Please check it and press again.": "Isto mudou bem na hora em que você tocou, e nada foi feito. Confira e toque de novo.",
  "text: A row": "Uma linha",
  "text: {row} was removed while you were editing, and you've changed it.": "{row}: alguém removeu enquanto você alterava.",
  "text: {row} changed while you were editing, and you've removed it.": "{row}: alguém alterou enquanto você removia.",
  "text: These were put in another order while you were editing.": "A ordem mudou enquanto você editava.",
  "text: This changed to “{text}” while you were editing.": "Isto mudou para “{text}” enquanto você editava.",
  "text: Please sign in.": "Entre na sua conta.",
  "text: The server refused that.": "O servidor recusou o pedido.",
  "text: Something went wrong.": "Algo deu errado.",
  "text: The server can't be reached. Please try again.": "Não há conexão com o servidor. Tente de novo.",
  "text: This may or may not have been saved. Please check.": "Isto pode ou não ter sido salvo. Confira.",
  "text: This page did not load fully.": "Esta página não carregou por inteiro.",
  "text: Reload": "Recarregar",
  "text: (what you haven't saved will be lost)": "(o que você não salvou será perdido)",
  "text: What you had typed here has been put back.": "O que você tinha digitado aqui foi recuperado.",
  "text: Say why, in up to 500 characters.": "Diga o motivo, em até 500 caracteres.",
  "text: Keep this to 500 characters.": "Use no máximo 500 caracteres.",
  "text: Enter the planted area in hectares.": "Digite a área plantada em hectares.",
  "text: Enter a name of up to 80 characters.": "Digite um nome de até 80 caracteres.",
  "text: Enter a name of up to 100 characters.": "Digite um nome de até 100 caracteres.",
  "text: Name the job, in up to 80 characters.": "Dê um nome ao serviço, com até 80 caracteres.",
  "text: Enter a year, such as 2027.": "Digite um ano, como 2027.",
  "text: List from 1 to 200 jobs.": "Liste de 1 a 200 serviços.",
  "text: Enter from 1 to 10,000 points.": "Digite de 1 a 10.000 pontos.",
  "text: Enter a whole percentage, from 0 to 100.": "Digite uma porcentagem inteira, de 0 a 100.",
  "text: Your account": "Sua conta",
  "text: Back": "Voltar",
  "text: People": "Pessoas",
  "text: Current password": "Senha atual",
  "text: New password": "Nova senha",
  "text: Change password": "Trocar a senha",
  "text: Your password has been changed.": "Sua senha foi trocada.",
  "text: Latest proposal": "Última proposta",
  "text: This is a new proposal, which arrived while you were reading.": "Esta é uma nova proposta, que chegou enquanto você lia.",
  "text: I've read the new one": "Já li a nova proposta",
  "text: New": "Novo",
  "text: Agreement": "Acordo",
  "text: The land earns points for the grower. Each job earns points for the side that does it.": "A terra vale pontos para o produtor. Cada serviço vale pontos para o lado que o fizer.",
  "text: Propose changes": "Propor mudanças",
  "text: No terms have been proposed yet. You can start from a typical seven-year rotation.": "Ainda não há proposta. Você pode partir de um ciclo típico de sete anos.",
  "text: Propose terms": "Propor um acordo",
  "text: Terms in force": "Acordo em vigor",
  "text: Job": "Serviço",
  "text: Year": "Ano",
  "text: Points": "Pontos",
  "text: Dropped": "Excluído",
  "text: The land": "A terra",
  "text: All the jobs": "Todos os serviços",
  "text: Grower's minimum": "Mínimo do produtor",
  "text: With no work, the grower gets": "Sem serviços, o produtor tem",
  "text: Go to your partnerships": "Ir para suas parcerias",
  "text: Both sides claim this job, and only one can get its points. Confirming this gives up your side's claim.": "Os dois lados dizem ter feito este serviço, e só um pode levar os pontos. Ao confirmar, o seu lado abre mão deles.",
  "text: New cutting": "Novo corte",
  "text: Cut on": "Data do corte",
  "text: Measured volume (m³)": "Volume medido (m³)",
  "text: Note (optional)": "Observação (opcional)",
  "text: Field, ticket number, who measured it…": "Talhão, número do romaneio, quem mediu…",
  "text: Cancel": "Cancelar",
  "text: Record the cutting": "Registrar o corte",
  "text: Write the volume like 1250 or 1250.75, with no mark between the thousands.": "Escreva o volume como 1250 ou 1250,75, sem separar os milhares.",
  "text: Recorded. Now the other side has to confirm it.": "Registrado. Agora o outro lado precisa confirmar.",
  "text: Cut and confirmed": "Cortado e confirmado",
  "text: To the grower": "Para o produtor",
  "text: To the mill": "Para a fábrica",
  "text: Cuttings": "Cortes",
  "text: Nothing has been cut yet.": "Nada foi cortado ainda.",
  "text: Each is divided by the work that was confirmed by its date.": "Cada um é dividido pelos serviços confirmados até a sua data.",
  "text: Record a cutting": "Registrar um corte",
  "text: Date": "Data",
  "text: Note": "Observação",
  "text: Measured": "Medido",
  "text: Grower": "Produtor",
  "text: Mill": "Fábrica",
  "text: Status": "Situação",
  "text: Work that's confirmed today still counts, so this division is final at midnight in Brasília.": "Serviços confirmados hoje ainda contam. Esta divisão fica definitiva à meia-noite de Brasília.",
  "text: Confirm": "Confirmar",
  "text: Dispute": "Contestar",
  "text: Waiting for the other side": "Aguardando o outro lado",
  "text: Withdraw": "Retirar",
  "text: What's wrong with it?": "O que está errado?",
  "text: The other side will see your reason, and can record it again.": "O outro lado verá o seu motivo e poderá registrar de novo.",
  "text: Send the dispute": "Enviar a contestação",
  "text: You're signing for your whole side, and this can't be undone.": "Você assina por todo o seu lado, e isso não pode ser desfeito.",
  "text: Yes, confirm": "Sim, confirmar",
  "text: Confirmed, and written in the logbook.": "Confirmado e anotado no caderno.",
  "text: No terms have been agreed yet.": "Ainda não há acordo fechado.",
  "text: Accept": "Aceitar",
  "text: Decline": "Recusar",
  "text: Your partnerships": "Suas parcerias",
  "text: Start a partnership": "Começar uma parceria",
  "text: You aren't in a partnership yet. Start one, or ask your partner to invite you.": "Você ainda não está em nenhuma parceria. Comece uma ou peça um convite ao seu parceiro.",
  "text: Jobs": "Serviços",
  "text: Record what your side did. Its points count from the day that the other side confirms it.": "Registre o que o seu lado fez. Os pontos contam a partir do dia em que o outro lado confirmar.",
  "text: Finished on": "Concluído em",
  "text: Which fields, how many people, what was used…": "Quais talhões, quantas pessoas, o que foi usado…",
  "text: Record the job": "Registrar o serviço",
  "text: To do": "A fazer",
  "text: Claimed by the grower": "Registrado pelo produtor",
  "text: Claimed by the mill": "Registrado pela fábrica",
  "text: Claimed by both": "Registrado pelos dois",
  "text: Done by the grower": "Feito pelo produtor",
  "text: Done by the mill": "Feito pela fábrica",
  "text: We did this": "Nós fizemos",
  "text: Confirmed on": "Confirmado em",
  "text: Record": "Registrar",
  "text: Sign out": "Sair",
  "text: The Grower's Share": "A Parte do Produtor",
  "text: Sign in again": "Entre de novo",
  "text: Logbook": "Caderno",
  "text: All that either side has recorded. Nothing here is ever edited or removed.": "Tudo o que os dois lados registraram. Nada aqui é alterado ou apagado.",
  "text: Download a copy": "Baixar uma cópia",
  "text: Nothing has been recorded yet.": "Nada foi registrado ainda.",
  "text: Entry": "Registro",
  "text: No.": "Nº",
  "text: Recorded on": "Registrado em",
  "text: Recorded by": "Registrado por",
  "text: Recorded by (email)": "Registrado por (e-mail)",
  "text: Side": "Lado",
  "text: Closed by": "Encerrado por",
  "text: Closed by (email)": "Encerrado por (e-mail)",
  "text: Closed on": "Encerrado em",
  "text: Reason": "Motivo",
  "text: Before the first job": "Antes do primeiro serviço",
  "text: Bring in the other side": "Traga o outro lado",
  "text: Each side confirms what the other records, so it takes two.": "Cada lado confirma o que o outro registra, então são precisos os dois.",
  "text: Both sides are here": "Os dois lados já estão aqui",
  "text: Agree on the terms": "Fechem o acordo",
  "text: Give points to the land and to each job, and set the grower's minimum share.": "Deem pontos à terra e a cada serviço, e definam a parte mínima do produtor.",
  "text: Proposed terms are waiting for your answer": "Uma proposta aguarda sua resposta",
  "text: How ownership has shifted": "Como as partes mudaram",
  "text: The agreement": "O acordo",
  "text: The standing crop": "A floresta em pé",
  "text: Confirmed": "Confirmado",
  "text: Edit details": "Editar dados",
  "text: Crop": "Floresta",
  "text: You act for the grower": "Você representa o produtor",
  "text: You act for the mill": "Você representa a fábrica",
  "text: First, both sides have to agree on the terms.": "Primeiro, os dois lados precisam fechar o acordo.",
  "text: Go to the agreement": "Ir para o acordo",
  "text: Invite someone": "Convidar alguém",
  "text: Their name": "Nome da pessoa",
  "text: Their email": "E-mail da pessoa",
  "text: Their role": "Função da pessoa",
  "text: An admin can demote or disable any other admin, including you.": "Um administrador pode rebaixar ou desativar qualquer outro, inclusive você.",
  "text: Invite": "Convidar",
  "text: Invited": "Convite enviado",
  "text: Enable": "Ativar",
  "text: Disabled": "Conta desativada",
  "text: Disable": "Desativar",
  "text: Delete": "Excluir",
  "text: member": "membro",
  "text: staff": "equipe",
  "text: admin": "administrador",
  "text: Save": "Salvar",
  "text: Nothing changes until the other side confirms them.": "Nada muda até o outro lado confirmar.",
  "text: Points for the land": "Pontos pela terra",
  "text: Grower's minimum share (%)": "Parte mínima do produtor (%)",
  "text: Once these two are agreed, they can't be changed.": "Depois de acordados, estes dois não podem mais mudar.",
  "text: Each job is awarded once, to one side. List work that's repeated or shared as separate jobs.": "Cada serviço pontua uma só vez, para um só lado. Liste trabalho repetido ou dividido como serviços separados.",
  "text: Add a job": "Adicionar serviço",
  "text: These terms changed while you had them open. Read them again before you send them.": "Estes termos mudaram enquanto estavam abertos. Releia-os antes de enviar.",
  "text: I've read them again": "Já reli",
  "text: Send the proposal": "Enviar a proposta",
  "text: Forgot your password?": "Esqueceu a senha?",
  "text: Email": "E-mail",
  "text: Send a link": "Enviar um link",
  "text: If that address has an account, a link is on its way. We send at most one every ten minutes. If your invitation has expired, ask to be invited again.": "Se esse endereço tiver uma conta, o link está a caminho. Enviamos no máximo um a cada dez minutos. Se o seu convite venceu, peça outro.",
  "text: Choose a password": "Escolha uma senha",
  "text: Your password has been set.": "Sua senha foi definida.",
  "text: Sign in with it": "Entrar com ela",
  "text: Password": "Senha",
  "text: Set password": "Definir a senha",
  "text: Get a new link": "Pedir um novo link",
  "text: The grower's share over time. The table below has its figures.": "A parte do produtor ao longo do tempo. Os números estão na tabela abaixo.",
  "text: Today": "Hoje",
  "text: Welcome": "Boas-vindas",
  "text: Sign in": "Entrar",
  "text: Create an account": "Criar uma conta",
  "text: Your session has ended.": "Sua sessão terminou.",
  "text: Continue as a visitor": "Continuar como visitante",
  "text: Your account may have been created. If you can't sign in, try again.": "Sua conta pode ter sido criada. Se não conseguir entrar, tente de novo.",
  "text: Name": "Nome",
  "text: We've emailed you a code.": "Enviamos um código para o seu e-mail.",
  "text: Code": "Código",
  "text: Join": "Cadastrar",
  "text: Describe the stand. Then you can invite the other side, and agree on the points.": "Descreva o plantio. Depois você pode convidar o outro lado e combinar os pontos.",
  "text: Which side are you on? You can't change this later.": "De que lado você está? Não dá para mudar depois.",
  "text: Start": "Começar",
  "text: Farm or stand": "Propriedade ou talhão",
  "text: Town and state": "Município e estado",
  "text: Hectares": "Hectares",
  "text: Grower's name": "Nome do produtor",
  "text: Mill's name": "Nome da fábrica",
  "text: Total": "Total",
  "text: Print": "Imprimir",
  "text: The work that counted": "Os serviços que contaram",
  "text: Claimed, but not confirmed by this date": "Declarados, mas não confirmados até esta data",
  "text: What has been signed stays in the logbook. Coming back takes a new invitation.": "O que foi assinado continua no caderno. Para voltar, é preciso um novo convite.",
  "text: Invite to the grower's side": "Convidar para o lado do produtor",
  "text: Invite to the mill's side": "Convidar para o lado da fábrica",
  "text: Leave": "Deixar",
  "text: Remove": "Remover",
  "text: Send invitation": "Enviar convite",
  "text: Anyone here can sign for their side. Trees take years, so give each side a second person whom it trusts.": "Qualquer pessoa aqui pode assinar pelo seu lado. Árvores levam anos, então cada lado deve ter uma segunda pessoa de confiança.",
  "text: Leave this partnership": "Deixar esta parceria",
  "text: Soil preparation": "Preparo do solo",
  "text: Seedlings": "Mudas",
  "text: Planting": "Plantio",
  "text: Ant control": "Combate a formigas",
  "text: Weeding": "Capina",
  "text: Fertilizing": "Adubação",
  "text: Firebreaks": "Aceiros",
  "text: Felling and hauling": "Corte e transporte",
  "text: Divide each eucalyptus harvest by who really did the work.": "Divida cada colheita de eucalipto conforme quem realmente trabalhou.",
  "text: The grower and the mill agree on points for the land and each job.": "O produtor e a fábrica combinam pontos para a terra e para cada serviço.",
  "text: One side records a job, and the other confirms it.": "Um lado registra o serviço, e o outro confirma.",
  "text: Each cutting is divided by those points, and the grower never gets less than the agreed minimum.": "Cada corte é dividido por esses pontos, e o produtor nunca recebe menos que o mínimo combinado.",
  "text: Waiting": "Aguardando",
  "text: Disputed": "Contestado",
  "text: Withdrawn": "Retirado",
  "text: Superseded": "Substituído",
  "text: Proposed terms": "Proposta de acordo",
  "text: These couldn't be put back:": "Não foi possível recuperar:",
  "text: It was saved": "Foi salvo",
  "text: It wasn't saved": "Não foi salvo",
  "text: Continue here": "Continuar aqui",
  "text: Discard all of your changes, including the ones that you've just made?": "Descartar todas as suas alterações, inclusive as que acabou de fazer?",
  "text: Keep them": "Manter",
  "text: Discard": "Descartar",
  "text: Discard them all": "Descartar todas",
  "text: You typed this earlier, and it hasn't been saved.": "Você digitou isto antes, e ainda não foi salvo.",
  "text: This page is finding out whether this was saved.": "Estamos verificando se isto foi salvo.",
  "text: This may already have been saved. Please check once you have a connection, and then say which.": "Isto pode já ter sido salvo. Confira quando tiver conexão e depois responda.",
  "text: This wasn't saved. Please send it again.": "Isto não foi salvo. Envie de novo.",
  "text: You typed this in another tab, and it hasn't been saved.": "Você digitou isto em outra aba, e ainda não foi salvo.",
  "text: Another tab is sending this.": "Outra aba está enviando isto.",
  "text: OK": "OK",
  "text: Notifications": "Avisos",
  "text: This browser is too old for this page, so parts of it may not work.": "Este navegador é antigo demais, e partes da página podem não funcionar.",
  "text: A cutting with that date and volume is already recorded. If this is another, add a note that tells them apart.": "Já há um corte com essa data e esse volume. Se este for outro, escreva uma observação que os diferencie.",
  "text: A password has to be 1 to 4,096 bytes.": "A senha deve ter de 1 a 4.096 bytes.",
  "text: A service that this site needs isn't available. Please try again.": "Um serviço de que este site precisa está indisponível. Tente de novo.",
  "text: Another entry has taken that one's place.": "Outro registro tomou o lugar desse.",
  "text: Check the year.": "Confira o ano.",
  "text: Fill in the terms.": "Preencha a proposta.",
  "text: Nobody can act for both sides.": "Ninguém pode representar os dois lados.",
  "text: Only the other side can change its own name.": "Só o outro lado pode mudar o próprio nome.",
  "text: Only the side that recorded this can withdraw it.": "Só o lado que registrou pode retirar.",
  "text: Sign in again first.": "Primeiro, entre de novo.",
  "text: That account has been disabled.": "Essa conta foi desativada.",
  "text: That account needs a code to sign in, and this page can't take one.": "Essa conta exige um código para entrar, e esta página não aceita códigos.",
  "text: That code is wrong or has expired.": "Esse código está errado ou venceu.",
  "text: That day hasn't come yet.": "Esse dia ainda não chegou.",
  "text: That didn't go through, because this has changed since you saw it. Please check it and try again.": "Não deu certo, porque isto mudou desde que você viu. Confira e tente de novo.",
  "text: That email address already has an account. If it's yours, sign in.": "Esse e-mail já tem uma conta. Se for sua, entre com ela.",
  "text: That has already been confirmed.": "Isso já foi confirmado.",
  "text: That has already been disputed.": "Isso já foi contestado.",
  "text: That has been withdrawn.": "Isso foi retirado.",
  "text: That invitation is no longer open.": "Esse convite não vale mais.",
  "text: That isn't a valid email address.": "Esse e-mail não é válido.",
  "text: That isn't a valid name or email address.": "Esse nome ou e-mail não é válido.",
  "text: That isn't your current password.": "Essa não é a sua senha atual.",
  "text: That isn't your password.": "Essa não é a sua senha.",
  "text: That job isn't in the agreement.": "Esse serviço não está no acordo.",
  "text: That job's points have already been awarded.": "Os pontos desse serviço já foram atribuídos.",
  "text: That name or email address already has an account.": "Esse nome ou e-mail já tem uma conta.",
  "text: That name or email address already has an account. If it's yours, sign in.": "Esse nome ou e-mail já tem uma conta. Se for sua, entre com ela.",
  "text: That partnership doesn't exist, or you aren't in it.": "Essa parceria não existe, ou você não faz parte dela.",
  "text: That password is too common.": "Essa senha é comum demais.",
  "text: That's before the terms were agreed.": "Essa data é anterior ao acordo.",
  "text: The land's points and the minimum share can't change once they're agreed.": "Os pontos da terra e a parte mínima não podem mudar depois de acordados.",
  "text: The other side chooses its own people.": "O outro lado escolhe os próprios representantes.",
  "text: The password can't be the name that you sign in with.": "A senha não pode ser o nome que você usa para entrar.",
  "text: The password is too long. It can be at most {count} bytes.": "A senha é longa demais. Pode ter no máximo {count} bytes.",
  "text: The password is too long. It can have at most {count} characters.": "A senha é longa demais. Pode ter no máximo {count} caracteres.",
  "text: The password is too short. It needs at least {count} characters.": "A senha é curta demais. Precisa de pelo menos {count} caracteres.",
  "text: The server's date is behind the logbook's, so this would change a division that's final. Try again later.": "A data do servidor está atrasada em relação aos registros, e isto mudaria uma divisão que já é definitiva. Tente de novo mais tarde.",
  "text: There have been too many attempts. Try again later.": "Houve tentativas demais. Tente mais tarde.",
  "text: There's no such cutting.": "Esse corte não existe.",
  "text: There's no such entry.": "Esse registro não existe.",
  "text: They're already in this partnership.": "Essa pessoa já está nesta parceria.",
  "text: They've already been invited.": "Essa pessoa já foi convidada.",
  "text: This link has been used or has expired.": "Este link já foi usado ou venceu.",
  "text: This site can't send email yet.": "Este site ainda não consegue enviar e-mails.",
  "text: This site has no room to save that. Please try again later.": "Este site está sem espaço para salvar isso. Tente mais tarde.",
  "text: Those details don't match an account.": "Esses dados não correspondem a nenhuma conta.",
  "text: Those terms are already in force.": "Esse acordo já está em vigor.",
  "text: Two jobs in the same year have the same name.": "Dois serviços do mesmo ano têm o mesmo nome.",
  "text: Work has been recorded for {job}, so that job can't be changed or dropped.": "Já há trabalho registrado em {job}, então esse serviço não pode ser alterado nem excluído.",
  "text: You aren't allowed to do that.": "Você não tem permissão para isso.",
  "text: You can't remove someone who was on the grower's side before you.": "Você não pode remover quem já estava no lado do produtor antes de você.",
  "text: You don't have enough storage left for that.": "Você não tem espaço suficiente para isso.",
  "text: You need an invitation to join.": "É preciso um convite para se cadastrar.",
  "text: You sign in with your organization's account, so you can't add another way to sign in.": "Você entra com a conta da sua organização e não pode adicionar outra forma de entrar.",
  "text: You've already been invited. To choose a password, open the link in your invitation. If that's lost or has expired, ask to be invited again.": "Você já recebeu um convite. Para escolher uma senha, abra o link dele. Se ele se perdeu ou venceu, peça outro.",
  "text: You've saved a lot today. Try again tomorrow.": "Você já salvou muita coisa hoje. Tente de novo amanhã.",
  "text: You've sent a lot of invitations today. Try again tomorrow.": "Você já enviou muitos convites hoje. Tente de novo amanhã.",
  "text: Your account has been created. Please sign in.": "Sua conta foi criada. Agora é só entrar.",
  "text: Your side can't make any more proposals.": "O seu lado não pode fazer mais propostas.",
  "text: Your side has already recorded that job.": "O seu lado já registrou esse serviço.",
  "text: Your side has filled its part of this logbook.": "O seu lado já preencheu toda a sua parte deste caderno.",
  "text: Your side needs at least one person. Invite someone else first.": "O seu lado precisa de pelo menos uma pessoa. Convide alguém antes.",
  "text: Your side recorded this, so only the other side can answer it.": "Foi o seu lado que registrou, então só o outro lado pode responder.",
  "site/src/words.Say.correction: Correction of cutting no. {cutting} to {volume}": "Correção do corte nº {cutting} para {volume}",
  "site/src/words.Say.striking: Striking out of cutting no. {cutting}": "Anulação do corte nº {cutting}",
  "text: Only a confirmed cutting can be corrected.": "Só um corte confirmado pode ser corrigido.",
  "text: That cutting has been struck out, so it can't be corrected.": "Esse corte foi anulado, então não pode ser corrigido.",
  "text: A correction of that cutting is already waiting.": "Já há uma correção desse corte aguardando resposta.",
  "text: That's the volume that it has now.": "Esse já é o volume atual.",
  "site/src/words.Say.number: No. {entry}": "Nº {entry}",
  "site/src/cutting_statement_screen.Say.first_volume: First recorded as {volume}.": "Registrado inicialmente com {volume}.",
  "site/src/next_steps.Say.corrections: {count, plural, one {# correction is} other {# corrections are}} waiting for your answer": "{count, plural, one {# correção aguarda} other {# correções aguardam}} sua resposta",
  "site/src/correction_views.Say.correct: Correct cutting no. {cutting}": "Corrigir o corte nº {cutting}",
  "site/src/correction_views.Say.moves: If confirmed, the cutting goes from {now} to {later}.": "Se confirmada, o corte vai de {now} para {later}.",
  "site/src/correction_views.Say.strikes: If confirmed, this cutting of {now} counts for nothing.": "Se confirmada, este corte de {now} deixa de contar.",
  "text: Strike it out": "Anular o corte",
  "text: It will count for nothing. If its date was wrong, you can then record it again.": "Ele deixará de contar. Se a data estava errada, depois você pode registrá-lo de novo.",
  "text: Correct volume (m³)": "Volume correto (m³)",
  "text: Record the correction": "Registrar a correção",
  "text: Struck out": "Anulado",
  "text: Corrected": "Corrigido",
  "text: Correct": "Corrigir",
  "text: Corrections": "Correções",
  "site/src/words.Say.settlement: Settlement up to {last_day, date, medium}": "Acerto até {last_day, date, medium}",
  "site/src/words.Say.paid: The mill pays the grower {amount} for {volume}, at {price} per m³": "A fábrica paga ao produtor {amount} por {volume}, a {price} o m³",
  "site/src/words.Say.paid_back: The grower gives back {amount} for {volume}, at {price} per m³": "O produtor devolve {amount} por {volume}, a {price} o m³",
  "site/src/words.Say.taken: The grower takes {volume} as timber": "O produtor recebe {volume} em madeira",
  "site/src/words.Say.taken_back: The grower gives back {volume} as timber": "O produtor devolve {volume} em madeira",
  "text: Another settlement is already waiting.": "Já há outro acerto aguardando resposta.",
  "text: The last day has to be before today.": "O último dia precisa ser anterior a hoje.",
  "text: There's nothing to settle up to that day.": "Não há nada a acertar até esse dia.",
  "text: There's no such settlement.": "Esse acerto não existe.",
  "text: Enter a price from R$ 0.01 to R$ 10,000.00.": "Informe um preço de R$ 0,01 a R$ 10.000,00.",
  "text: A cutting in this settlement has been corrected since it was recorded, so it can only be disputed or withdrawn.": "Um corte deste acerto foi corrigido depois que ele foi registrado, então ele só pode ser contestado ou retirado.",
  "site/src/words.Say.cuttings: {count, plural, one {# cutting} other {# cuttings}}": "{count, plural, =0 {0 cortes} one {# corte} other {# cortes}}",
  "text: Settlements": "Acertos",
  "text: Settlement": "Acerto",
  "text: Settled": "Acertado",
  "text: Outstanding": "A acertar",
  "text: Last day": "Último dia",
  "text: The grower's total": "Total do produtor",
  "text: Net paid to the grower": "Líquido pago ao produtor",
  "text: For the grower to give back": "A devolver pelo produtor",
  "text: The grower's timber is paid for or handed over as the harvest goes.": "A madeira do produtor é paga ou entregue ao longo da colheita.",
  "text: Nothing has been settled yet.": "Nada foi acertado ainda.",
  "text: A settlement is waiting for your answer": "Um acerto aguarda sua resposta",
  "text: Confirming this says that it was paid or handed over.": "Ao confirmar, declara-se que o pagamento ou a entrega foi feita.",
  "text: Each line is the grower's part of a cutting, less what had already been settled.": "Cada linha é a parte do produtor em um corte, menos o que já tinha sido acertado.",
  "text: New settlement": "Novo acerto",
  "text: Price (R$ per m³)": "Preço (R$ por m³)",
  "text: Taken as timber, with no money": "Em madeira, sem dinheiro",
  "text: Record the settlement": "Registrar o acerto",
  "text: Record a settlement": "Registrar um acerto",
  "text: Write a price from 0.01 to 10000, with no mark between the thousands.": "Escreva um preço de 0,01 a 10000, sem separar os milhares.",
  "text: Grower's part now (m³)": "Parte atual do produtor (m³)",
  "text: Mill's part now (m³)": "Parte atual da fábrica (m³)",
  "text: Corrects no.": "Corrige o nº",
  "text: Corrected to (m³)": "Corrigido para (m³)",
  "text: Settlement (m³)": "Acerto (m³)",
  "text: Amount (R$)": "Valor (R$)",
  "text: Cutting": "Corte",
  "text: Only that day's cuttings can be confirmed with it.": "Só os cortes desse dia podem ser confirmados com ele.",
  "text: Cutting no. {number} has already been confirmed, so nothing was signed. Check the day again.": "O corte nº {number} já foi confirmado, então nada foi assinado. Confira o dia de novo.",
  "text: Cutting no. {number} has been disputed, so nothing was signed. Check the day again.": "O corte nº {number} foi contestado, então nada foi assinado. Confira o dia de novo.",
  "text: Cutting no. {number} has been withdrawn, so nothing was signed. Check the day again.": "O corte nº {number} foi retirado, então nada foi assinado. Confira o dia de novo.",
  "text: Actions": "Ações",
  "text: Confirm the day": "Confirmar o dia",
  "site/src/waiting_days.Say.confirm: Confirm the day: {day, date, long}": "Confirmar o dia: {day, date, long}",
  "site/src/waiting_days.Say.own_side: {count, plural, one {This leaves out # cutting that your side recorded, which only the other side can confirm.} other {This leaves out # cuttings that your side recorded, which only the other side can confirm.}}": "{count, plural, one {Fica de fora # corte que o seu lado registrou e que só o outro lado pode confirmar.} other {Ficam de fora # cortes que o seu lado registrou e que só o outro lado pode confirmar.}}",
  "text: Your changes couldn't be saved on this device.": "Não foi possível salvar suas alterações neste aparelho.",
  "text: Something that you sent earlier may not have been saved.": "Algo que você enviou antes pode não ter sido salvo.",
  "text: Something that you sent earlier wasn't saved.": "Algo que você enviou antes não foi salvo.",
  "text: See it": "Ver",
  "text: The partnership's details have changed since this was confirmed.": "Os dados da parceria mudaram depois desta confirmação."
}
